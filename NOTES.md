# Notes

## Open questions about the spec
- **Which format is "their existing format"?** It's taken to be BIND's pair of files, `K<zone>+<algorithm>+<tag>.key` and `.private`, whose timing fields have the spec's four names.
- **Where does the largest record lifetime come from?** The spec gives the command only key folders, so the operator states it in each zone's policy. The zone's records aren't read, so a figure that's too low is only noticed if a DNSKEY's own TTL is above it.
- **Are key-signing keys rolled?** No. RFC 7583 gives the pre-publication and double-signature timelines for zone-signing keys, and a key-signing key has to wait for its parent's DS record, which this command can't see.
- **Who makes a successor?** The operator, as a spare key with no times. The command only sets times.

## Rules that must always hold
1. No key is set to retire before its successor's publish time, plus the propagation delay, plus the zone's largest record lifetime.
2. My zone is never left without a key that signs it. A key with no successor doesn't retire.
3. No key is removed while a resolver may still need it to check a cached signature.
4. Each key's times are whole seconds, nonnegative, and in the order publish, activate, inactive, delete. A file that breaks this is refused, not used.
5. What has happened stays as it was: no time that has passed is changed, no new time is in the past, and no time is brought forward.
6. Only timing fields change in my key files. A crash never damages a key, exposes it, or leaves a schedule less safe than it was.
