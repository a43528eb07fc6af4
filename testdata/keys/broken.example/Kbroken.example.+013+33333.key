; This is a zone-signing key, keyid 33333, for broken.example.
; Created: 20261201000000 (Tue Dec  1 00:00:00 2026)
; Publish: 20270102000000 (Sat Jan  2 00:00:00 2027)
; Activate: 20270101000000 (Fri Jan  1 00:00:00 2027)
broken.example. 3600 IN DNSKEY 256 3 13 bm90IGEgcmVhbCBwdWJsaWMga2V5IBzE
