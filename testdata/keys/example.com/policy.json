{
  "method": "pre-publication",
  "lifetime": "90d",
  "propagation_delay": "2h",
  "max_ttl": "1d",
  "signing_delay": "30d"
}
