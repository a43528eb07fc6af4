; This is a zone-signing key, keyid 22222, for example.com.
; Created: 20270105000000 (Tue Jan  5 00:00:00 2027)
example.com. 3600 IN DNSKEY 256 3 13 bm90IGEgcmVhbCBwdWJsaWMga2V5IPFc
