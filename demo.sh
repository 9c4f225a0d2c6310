#!/usr/bin/env bash
# Plays both meters against a server on this machine, and prints what each sends and hears.
# Usage: ./demo.sh PORT
set -e
port=${1:?usage: demo.sh PORT}
job=elm-st-$$
exec 3<>"/dev/udp/127.0.0.1/$port" 4<>"/dev/udp/127.0.0.1/$port"
roof=3 hearth=4 sequence=0

now() { echo $((${EPOCHREALTIME/[.,]/} / 1000)); }

# send POSITION LINE [PADDED_SIZE]
send() {
  printf '%6s > %s\n' "$1" "$2"
  printf '%-*s' "${3:-0}" "$2" >&"${!1}"
}

# Reads one datagram into `words`.
hear() {
  read -ra words < <(timeout 5 dd bs=512 count=1 status=none <&"${!1}")
  printf '%6s < %s\n' "$1" "${words[*]}"
}

sync_clock() {
  send "$1" "sync $job $1 m-$1" 160
  hear "$1"
  send "$1" "clock $job $1 m-$1 $((++sequence)) $(now) ${words[2]}"
  hear "$1"
  measurement=${words[4]}
}

# measure POSITION PARTNER FLUE PRESSURE
measure() {
  echo
  send "$1" "reading $job $1 m-$1 $((++sequence)) $measurement $3 $(now) $4"
  hear "$1"
  status=${words[3]} measurement=${words[4]}
  hear "$2"
  if [[ $status == paired || $status == refused ]]; then
    hear roof
    hear hearth
  fi
}

finish() {
  echo
  send "$1" "finish $job $1 m-$1 $((++sequence)) $measurement"
  hear "$1"
  hear roof
  hear hearth
}

sync_clock roof
sync_clock hearth
measure roof hearth 1 -500
measure roof hearth 2 -400
measure roof hearth 2 -400
measure hearth roof 2 -12900
measure roof hearth 2 -450
measure hearth roof 2 -12450
measure roof hearth 2 -500
measure hearth roof 2 -11501
finish hearth
