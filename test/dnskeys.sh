# The scripts' DNSKEY records. A key is known by its kind and its tag, since a tag says nothing of
# what kind of key has it.

# look_up_kind KIND
# Sets $flags, $algorithm, and $algorithm_digits, which is how a key's name spells that.
look_up_kind() {
  case $1 in
    zsk) flags=256 algorithm=13 algorithm_digits=013 ;;
    ksk) flags=257 algorithm=13 algorithm_digits=013 ;;
    revoked) flags=384 algorithm=13 algorithm_digits=013 ;;
    rsa) flags=256 algorithm=8 algorithm_digits=008 ;;
    rsasha1) flags=256 algorithm=5 algorithm_digits=005 ;;
    *) echo "$1 isn't a kind of key" >&2; exit 1 ;;
  esac
}

# dnskey KIND TAG
# Prints a record after its owner and TTL.
dnskey() {
  look_up_kind "$1"
  printf 'IN DNSKEY %s 3 %s ' $flags $algorithm
  public_key "$1" "$2"
}

# public_key KIND TAG
# Those that are listed are of a real size.
public_key() {
  case $1/$2 in
    zsk/10000) echo a4r2XvIxkJ2zlNtMmkYwYH5IQyFvrRVi/OQIj9Xq201AF0H6KgBWKWQP \
      RoTFFYMqbD8RoVjat/e7ah1eZdwlNQ== ;;
    zsk/11111) echo TxNCOCshNEEB4d4RumH65E/q+NfKWfoLnLZD/KR/dbhE139TDwrnj2NO \
      f5uci/oDyCvPm13ovE+MilGmtekfBw== ;;
    zsk/22222) echo xc1bofGIY+H2c8Or4tXf8l7zSTvgmkgOadDnBBODvG6ds3RcKiFOswx/ \
      8WOYC9RxOY5OSO1zpfIQeNwJaZ4Gvg== ;;
    zsk/33333) echo roHS9QfCjLvIoImwwSU2To4KVsvCuQEREVdPFOdbijhzJn8J5LMQCEYm \
      4YkvwjKnn0vDIBGuoslbDReieqMukQ== ;;
    zsk/44444) echo TFOu098w7lR4tCQZtHLiLhsvRqzfZQLriIAB39Ymjl39b4pxSMG4QgLZ \
      5KEQj4Xxy8ugdkj0TpSKTrLSExcffw== ;;
    ksk/11111) echo ZoVh85rvlDUn+0MWF9g6qEcbklorNBjycREmm0jAV3ekPobBSznNLzBC \
      BfKgkv87dsIHfN1PyOAIBEk3gUUMTQ== ;;
    ksk/22222) echo dSBfizG4IpbHnLS72hhrtxRQQy/7/9iaxo3uDqN+soU02bd33fDiwak7 \
      6AinW3Menwd/eFf7QuVzm+OxrWoaBw== ;;
    ksk/33333) echo TVxtdeVsHrzKD6by0PuVlonqbm2IutbWAk69R3cKmeeNdga76qv9re9V \
      BTjRILwScZP0IqNavSsfWwIBlchDeA== ;;
    ksk/44444) echo Qqrl9yGQmSJ1Mm0LtvL0MF9gr132ewksnZR34GSQAcRjp0aXfNrkzRaT \
      sssqqvn58KWWLOnB4vmBaFGBPWhQ3g== ;;
    ksk/55555) echo CARgkVZcOMf21iOsi2MnR39Q/uuu7yPz9S2Fj0agtEBVHhkQNVo/FvHS \
      ntUx3aay5ezfAu0mg73bVx6jiOhEwg== ;;
    rsa/30001) echo 4pKloPHHgMIFDC4JIYPlTD4tfkBXrrnHqvRFZ7eA8s/3fZ7qbpPyivKE \
      46UTzWl5k8v0PV/Xn4gDoaPcClRPwg== ;;
    rsa/30002) echo /IElB957IH1dJPELWrgbawmTpVTr8aKbhXhLO3tCbt54ZHk9OFm007GA \
      sBp8Kcd/vdbkWQNOAdHLg+i6lrUdsw== ;;
    rsasha1/00042) echo RiELUxI0BAfeFb1v3djNgbasu1ag8qkCDCEWTRO9ApGTyhRCgH8CvOfl \
      r+jniY7VLXtqr2DscdErLdoIr0kAAg== ;;

    # The examples in RFC 4034 and RFC 6605
    rsasha1/60485) echo AQOeiiR0GOMYkDshWoSKz9XzfwJr1AYtsmx3TGkJaNXVbfi/2pHm822a \
      J5iI9BMzNXxeYCmZDRD99WYwYqUSdjMmmAphXdvxegXd/M5+X7OrzKBa \
      MbCVdFLUUh6DhweJBjEVv5f2wwjM9XzcnOf+EPbtG9DMBmADjFDc2w/r \
      ljwvFw== ;;
    ksk/55648) echo GojIhhXUN/u4v54ZQqGSnyhWJwaubCvTmeexv7bR6edbkrSqQpF64cYb \
      cB7wNcP+e+MAnLr+Wi9xMWyQLc8NAA== ;;

    *) short_public_key "$1" "$2" ;;
  esac
}

base64_digits="$(echo ABCDEFGHIJKLMNOPQRSTUVWXYZabcdefghijklmnopqrstuvwxyz0123456789+/ | fold -w1)"
nth() { shift $(($1 + 1)); printf %s "$1"; }

# short_public_key KIND TAG
# It has three bytes, and the first two give it any tag but 0.
short_public_key() {
  look_up_kind "$1"
  word=$(((1$2 - 100000 - flags - 3 * 256 - algorithm + 65535) % 65535))
  for digit in $((word >> 10)) $((word >> 4 & 63)) $((word << 2 & 63)); do
    nth $digit $base64_digits
  done
  echo A
}
