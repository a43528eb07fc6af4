/* The metadata in BIND's DNSSEC key files. This needs only the C99 standard library, and keeps no
 * state between calls.
 *
 * A key is two files. NAME.key has its DNSKEY record, below comments that repeat its times for
 * people to read. NAME.private has lines such as "Publish: 20270131000000", in UTC, and those are
 * the times that a signer goes by. */
#ifndef KEYMETA_H
#define KEYMETA_H

#include <stdbool.h>
#include <stddef.h>
#include <stdint.h>

#define KEYMETA_UNSET (-1)

/* 2106-02-07T06:28:15Z. A signer that keeps times in 32 bits would wrap any later one. */
#define KEYMETA_LAST_TIME INT64_C(4294967295)

enum { KEYMETA_PUBLISH, KEYMETA_ACTIVATE, KEYMETA_INACTIVE, KEYMETA_DELETE, KEYMETA_EVENTS };

/* A record's data has at most 65,535 bytes, and a DNSKEY's other fields take four. */
#define KEYMETA_MOST_KEY_BYTES 65531

/* What it takes to roll a key-signing key, which is one with flags 257. */
typedef struct {
  int64_t publish; /* DSPublish, which may be KEYMETA_UNSET, and isn't after KEYMETA_LAST_TIME. */
  size_t key_size;
  uint8_t public_key[KEYMETA_MOST_KEY_BYTES];
} keymeta_ds;

/* Each time is in seconds since 1970, up to the end of the year 9999, or is KEYMETA_UNSET. */
typedef struct {
  char zone[1024]; /* A name has at most 255 bytes, and each may be written as \DDD. */
  uint16_t flags;
  uint8_t algorithm;
  uint16_t tag; /* The DNSKEY record's key tag, whatever the files are called. */
  int64_t ttl; /* This may be KEYMETA_UNSET too. */
  int64_t created;
  int64_t times[KEYMETA_EVENTS];
  keymeta_ds *ds; /* The one that keymeta_read was given, or NULL for any other kind of key. */
} keymeta_key;

typedef struct {
  const char *path;   /* One of the paths that the call was given. */
  size_t line;        /* This is 0 if no one line is at fault. */
  const char *reason; /* It never quotes the file, which may hold a private key. */
} keymeta_error;

typedef enum { KEYMETA_PUBLIC, KEYMETA_PRIVATE, KEYMETA_PARTS } keymeta_part;

/* All that's in one of a key's files. */
typedef struct {
  char *bytes;
  size_t size;
} keymeta_file;

/* Fails unless the public key is base64, and the times that are set come first, are in the order
 * of the enum above, and aren't after KEYMETA_LAST_TIME. Only `created` may be later.
 * If `ds` is NULL, nothing that would go in it is read or checked.
 * `files` gets the very bytes that were parsed. The caller frees them, even after a failure. */
bool keymeta_read(const char *public_path, const char *private_path, keymeta_key *key,
                  keymeta_ds *ds, keymeta_file files[KEYMETA_PARTS], keymeta_error *error);

/* Copies one of a key's files with these times in place of its own, and every other line as it was.
 * It takes the bytes and not a path, since another program may be rewriting that file by now.
 * Unless `ds_publish` is KEYMETA_UNSET, it replaces the private file's DSPublish too.
 * The target has to be an empty file that the caller has made, since standard C can't choose who
 * may read a new one. */
bool keymeta_copy_with_times(keymeta_part part, const char *bytes, size_t size,
                             const char *target_path, const int64_t times[KEYMETA_EVENTS],
                             int64_t ds_publish, keymeta_error *error);

#endif
