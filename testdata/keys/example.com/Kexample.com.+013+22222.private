Private-key-format: v1.3
Algorithm: 13 (ECDSAP256SHA256)
PrivateKey: bm90IGEgcmVhbCBwcml2YXRlIGtleQ==
Created: 20270105000000
