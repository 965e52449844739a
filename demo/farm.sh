#!/bin/sh
# A make-believe farm for the plans in this folder. Its verdict depends only on the run's choices.
set -eu

for choice in "$@"; do
  case $choice in
    phone=*) phone=${choice#*=} ;;
    language=*) language=${choice#*=} ;;
    text_size=*) text_size=${choice#*=} ;;
    sign_in=*) sign_in=${choice#*=} ;;
  esac
done

sleep 0.1
if [ "$phone $language" = 'iphone-se ja' ]; then
  echo 'gone: its owner took it back'
elif [ "$phone $language $sign_in" = 'moto-g de password' ]; then
  echo 'lost: the connection dropped'
elif [ "$language $text_size" = 'ar huge' ]; then
  echo 'failed: the Pay button is off the screen'
elif [ "$phone $sign_in" = 'galaxy-s23 passkey' ]; then
  echo 'failed: the app crashed at sign-in'
else
  echo passed
fi
