Private-key-format: v1.3
Algorithm: 13 (ECDSAP256SHA256)
PrivateKey: bm90IGEgcmVhbCBwcml2YXRlIGtleQ==
Created: 20261201000000
Publish: 20261230000000
Activate: 20270101000000
