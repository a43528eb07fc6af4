; This is a zone-signing key, keyid 11111, for example.com.
; Created: 20261201000000 (Tue Dec  1 00:00:00 2026)
; Publish: 20261230000000 (Wed Dec 30 00:00:00 2026)
; Activate: 20270101000000 (Fri Jan  1 00:00:00 2027)
example.com. 3600 IN DNSKEY 256 3 13 bm90IGEgcmVhbCBwdWJsaWMga2V5IMX1
