#!/bin/sh
# Runs the built worker, $PROGRAM, with real files and signals. It starts in an empty folder.
set -eu

mkdir -p vote/inbox
printf 'code\nADO\nBOA\n' > vote/candidates.csv
printf 'station,region,registered\nGA01,Greater Accra,500\nAS01,Ashanti,600\n' > vote/stations.csv
printf 'phone,name,station\n0240000001,Ama,GA01\n0240000004,Yaw,AS01\n' > vote/observers.csv
cat > vote/inbox/texts <<'END'
{"from":"0240000001","sent":"2024-12-07T18:00:00Z","text":"GA01 ADO 10 BOA 20 REJ 1 TOTAL 31"}
{"from":"0240000004","sent":"2024-12-07T18:00:00Z","text":"AS01 ADO 5 BOA 6 REJ 0 TOTAL 12"}
END

wait_for_text() {
  for _ in $(seq 300); do
    if grep -qs -- "$2" "$1"; then return; fi
    sleep 0.1
  done
  echo "expected '$2' in $1, but got: $(cat "$1")"
  exit 1
}

python3 "$(dirname "$0")/../demo/gateway.py" "$PORT" > sent &
gateway=$!
trap 'kill $gateway' EXIT
wait_for_text sent listening

SMS_URL=$URL SMS_TOKEN=test "$PROGRAM" run vote --snapshot-every 200ms --text-gap 100ms &
worker=$!
trap 'kill $gateway $worker' EXIT
wait_for_text sent '+233240000004: AS01: The votes and REJ add up to 11, but TOTAL is 12'
wait_for_text vote/totals.csv 'National,50.0%,.*,10,20,1,31$'

trap 'kill $gateway' EXIT
kill $worker
wait $worker
