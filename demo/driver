#!/bin/sh
# A driver for pretend servers, to try the steward with and to start a real driver from. Each server
# is a folder under ./servers. Beside the steward's commands it has these, for you:
#   create PRIMARY COPY...    write SERVER COUNT    crash SERVER
set -eu

action=$1
name=$2
server=servers/$name

# put FILE VALUE: replaces the file in one step, since the steward may be reading it.
put() { echo "$2" > "$1.$$"; mv "$1.$$" "$1"; }

is_up() { test -e "servers/$1/up"; }

need_up() { is_up "$name" || { echo "$name is down" >&2; exit 1; }; }

is_primary() { ! test -e "$server/source" && ! test -e "$server/stopped"; }

# Brings the copy in this folder level with the server that it follows.
replicate() {
  from=servers/$(cat "$1/source")
  put "$1/position" "$(cat "$from/position")"
  put "$1/eras" "$(cat "$from/eras")"
}

case $action in
  status)
    need_up
    position=$(cat "$server/position")
    history="\"history\":{\"eras\":[$(cat "$server/eras")],\"position\":$position}"
    if [ -e "$server/source" ]; then
      source=$(cat "$server/source")
      if is_up "$source"; then contact=true; else contact=false; fi
      link="\"source\":\"$source\",\"in_contact\":$contact"
      echo "{\"role\":\"copy\",$history,\"applied\":$position,$link}"
    elif [ -e "$server/stopped" ]; then
      link='"source":null,"in_contact":false'
      echo "{\"role\":\"copy\",$history,\"applied\":$position,$link}"
    else
      echo "{\"role\":\"primary\",$history}"
    fi
    ;;
  shut-out | crash)
    rm -f "$server/up"
    ;;
  stop-writes)
    need_up
    if is_primary; then touch "$server/stopped"; fi
    ;;
  resume-writes)
    need_up
    rm -f "$server/stopped"
    is_primary || { echo "$name follows another server" >&2; exit 1; }
    ;;
  promote)
    need_up
    if is_primary; then exit 0; fi
    eras=$(cat "$server/eras")
    case $eras in
      *"\"number\":$3,"*) ;;
      *) put "$server/eras" "$eras,{\"number\":$3,\"after\":$(cat "$server/position")}" ;;
    esac
    rm -f "$server/stopped" "$server/source"
    ;;
  repoint)
    need_up
    put "$server/source" "$3"
    if is_up "$3"; then replicate "$server"; fi
    ;;
  create)
    shift
    for each in "$@"; do
      mkdir -p "servers/$each"
      echo '{"number":1,"after":0}' > "servers/$each/eras"
      echo 0 > "servers/$each/position"
      [ "$each" = "$name" ] || echo "$name" > "servers/$each/source"
      touch "servers/$each/up"
    done
    ;;
  write)
    need_up
    [ ! -e "$server/stopped" ] || { echo "$name accepts no writes" >&2; exit 1; }
    put "$server/position" $(($(cat "$server/position") + $3))
    for copy in servers/*; do
      if [ -e "$copy/up" ] && grep -qsxF "$name" "$copy/source"; then replicate "$copy"; fi
    done
    ;;
  *)
    echo "unknown command: $action" >&2
    exit 2
    ;;
esac
