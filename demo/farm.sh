#!/bin/sh
# A make-believe farm for demo/plan.json. It loses one run in eight, the borrowed iphone-se is soon
# taken back, and the app has two faults.
set -eu

for choice in "$@"; do
  case $choice in
    phone=*) phone=${choice#*=} ;;
    language=*) language=${choice#*=} ;;
    text_size=*) text_size=${choice#*=} ;;
    sign_in=*) sign_in=${choice#*=} ;;
  esac
done

one_in() { [ $(($(od -An -N1 -tu1 /dev/urandom) % $1)) = 0 ]; }

sleep 0.1
if [ "$phone" = iphone-se ] && one_in 3; then
  echo 'gone: its owner took it back'
elif one_in 8; then
  echo 'lost: the connection dropped'
elif [ "$language" = ar ] && [ "$text_size" = huge ]; then
  echo 'failed: the Pay button is off the screen'
elif [ "$phone" = galaxy-s23 ] && [ "$sign_in" = passkey ]; then
  echo 'failed: the app crashed at sign-in'
else
  echo passed
fi
