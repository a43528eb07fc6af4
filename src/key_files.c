// The C side of key_files.stet, which converts between Stet's values and keymeta's.
// files: keymeta
// cc: -Ikeymeta keymeta/keymeta.c
#include <stdio.h>
#include <stdlib.h>
#include <string.h>

#include "keymeta.h"
#include "stet.h"

// Stet frees the result when the call ends.
static const char *path_of(Text keys, Text zone, Text name, const char *suffix) {
  size_t size = keys.size + zone.size + name.size + strlen(suffix) + sizeof "//";
  char *path = stet_allocate(size);
  snprintf(path, size, "%s/%s/%s%s", keys.data, zone.data, name.data, suffix);
  return path;
}

static IntOrNone optional(int64_t value) { return (IntOrNone){value != KEYMETA_UNSET, value}; }
static int64_t or_unset(IntOrNone time) { return time.is_some ? time.value : KEYMETA_UNSET; }

static StetOutcome fail_with(keymeta_error error) {
  return fail_with_FileProblem((FileProblem){
      .file = stet_string(strrchr(error.path, '/') + 1),
      .line = {error.line != 0, (int64_t)error.line},
      .reason = stet_string(error.reason),
  });
}

static Key key_of(Text name, const keymeta_key *key) {
  return (Key){
      .name = name,
      .zone = stet_string(key->zone),
      .flags = key->flags,
      .algorithm = key->algorithm,
      .tag = key->tag,
      .ttl = {key->ttl != KEYMETA_UNSET, (uint32_t)key->ttl},
      .created = optional(key->created),
      .times = {
          .publish = optional(key->times[KEYMETA_PUBLISH]),
          .activate = optional(key->times[KEYMETA_ACTIVATE]),
          .inactive = optional(key->times[KEYMETA_INACTIVE]),
          .delete = optional(key->times[KEYMETA_DELETE]),
      },
      .ds_publish = optional(key->ds ? key->ds->publish : KEYMETA_UNSET),
      .public_key = key->ds ? stet_bytes(key->ds->public_key, key->ds->key_size) : (Bytes){0},
  };
}

static Bytes bytes_of(keymeta_file file) { return stet_bytes(file.bytes, file.size); }

static StetOutcome key_files_read(Text keys, Text zone, Text name, bool rolls_key_signing,
                                  StetOutcome ok(LoadedKey result)) {
  keymeta_key key;
  keymeta_file files[KEYMETA_PARTS];
  keymeta_error error;
  const char *public_path = path_of(keys, zone, name, ".key");
  const char *private_path = path_of(keys, zone, name, ".private");
  keymeta_ds *ds = rolls_key_signing ? stet_allocate(sizeof *ds) : NULL;
  bool is_read = keymeta_read(public_path, private_path, &key, ds, files, &error);

  LoadedKey loaded = {0};
  if (is_read) {
    loaded.key = key_of(name, &key);
    loaded.public_file = bytes_of(files[KEYMETA_PUBLIC]);
    loaded.private_file = bytes_of(files[KEYMETA_PRIVATE]);
  }
  for (int part = 0; part < KEYMETA_PARTS; part++) free(files[part].bytes);
  return is_read ? ok(loaded) : fail_with(error);
}

static StetOutcome key_files_write(Text keys, Text zone, Text draft, Bytes public_file,
                                   Bytes private_file, Times times, IntOrNone ds_publish,
                                   StetOutcome ok(void)) {
  static const char *const suffixes[] = {[KEYMETA_PUBLIC] = ".key", [KEYMETA_PRIVATE] = ".private"};
  const Bytes sources[] = {[KEYMETA_PUBLIC] = public_file, [KEYMETA_PRIVATE] = private_file};
  const int64_t new_times[KEYMETA_EVENTS] = {
      [KEYMETA_PUBLISH] = or_unset(times.publish),
      [KEYMETA_ACTIVATE] = or_unset(times.activate),
      [KEYMETA_INACTIVE] = or_unset(times.inactive),
      [KEYMETA_DELETE] = or_unset(times.delete),
  };

  for (keymeta_part part = KEYMETA_PUBLIC; part <= KEYMETA_PRIVATE; part++) {
    keymeta_error error;
    const char *target = path_of(keys, zone, draft, suffixes[part]);
    if (!keymeta_copy_with_times(part, (const char *)sources[part].data, sources[part].size, target,
                                 new_times, or_unset(ds_publish), &error)) {
      return fail_with(error);
    }
  }
  return ok();
}
