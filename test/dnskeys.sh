# Public keys of a real size, by their tags. From 33333 on, they're key-signing keys.
dnskey() {
  case $1 in
    11111) echo 256 3 13 TxNCOCshNEEB4d4RumH65E/q+NfKWfoLnLZD/KR/dbhE139TDwrnj2NO \
      f5uci/oDyCvPm13ovE+MilGmtekfBw== ;;
    22222) echo 256 3 13 xc1bofGIY+H2c8Or4tXf8l7zSTvgmkgOadDnBBODvG6ds3RcKiFOswx/ \
      8WOYC9RxOY5OSO1zpfIQeNwJaZ4Gvg== ;;
    33333) echo 257 3 13 TVxtdeVsHrzKD6by0PuVlonqbm2IutbWAk69R3cKmeeNdga76qv9re9V \
      BTjRILwScZP0IqNavSsfWwIBlchDeA== ;;
    44444) echo 257 3 13 Qqrl9yGQmSJ1Mm0LtvL0MF9gr132ewksnZR34GSQAcRjp0aXfNrkzRaT \
      sssqqvn58KWWLOnB4vmBaFGBPWhQ3g== ;;
    55555) echo 257 3 13 CARgkVZcOMf21iOsi2MnR39Q/uuu7yPz9S2Fj0agtEBVHhkQNVo/FvHS \
      ntUx3aay5ezfAu0mg73bVx6jiOhEwg== ;;
    55648) echo 257 3 13 GojIhhXUN/u4v54ZQqGSnyhWJwaubCvTmeexv7bR6edbkrSqQpF64cYb \
      cB7wNcP+e+MAnLr+Wi9xMWyQLc8NAA== ;;
  esac
}
