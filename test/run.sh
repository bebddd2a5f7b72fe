#!/bin/sh
# Runs the built worker, $PROGRAM, with real files and signals. It starts in an empty folder.
set -eu

mkdir -p vote/inbox
printf 'code\nADO\nBOA\n' > vote/candidates.csv
printf 'station,region,registered\nGA01,Greater Accra,500\nAS01,Ashanti,600\n' > vote/stations.csv
printf 'phone,name,station\n0240000001,Ama,GA01\n0240000004,Yaw,AS01\n' > vote/observers.csv
cat > vote/inbox/texts <<'END'
{"from":"0240000001","sent":"2024-12-07T18:00:00Z","text":"GA01 ADO 10 BOA 20 REJ 1 TOTAL 31"}
{"from":"0240000004","sent":"2024-12-07T18:00:00Z","text":"AS01 ADO 5 BOA 6 REJ 0 TOTAL 12"}
END

wait_for_text() {
  for _ in $(seq 300); do
    if grep -qs -- "$2" "$1"; then return; fi
    sleep 0.1
  done
  echo "expected '$2' in $1, but got: $(cat "$1")"
  exit 1
}

python3 "$(dirname "$0")/../demo/gateway.py" "$PORT" > sent &
gateway=$!
trap 'kill $gateway' EXIT
wait_for_text sent listening

SMS_URL=$URL SMS_TOKEN=test "$PROGRAM" run vote --snapshot-every 200ms --text-gap 100ms &
worker=$!
trap 'kill $gateway $worker' EXIT
wait_for_text sent '+233240000004: AS01: The votes and REJ add up to 11, but TOTAL is 12'
wait_for_text vote/totals.csv 'National,50.0%,.*,10,20,1,31$'

# A second worker is kept out even without the lock file.
rm vote/lock
status=0
SMS_URL=$URL SMS_TOKEN=test timeout 30 "$PROGRAM" run vote 2> refusal || status=$?
test $status = 1
wait_for_text refusal 'another worker'

# If the folder is replaced by a copy, it's the first worker that gives way.
kill -STOP $worker
cp -r vote copy
mv vote replaced
mv copy vote
first=$worker
SMS_URL=$URL SMS_TOKEN=test "$PROGRAM" run vote --snapshot-every 200ms &
worker=$!
kill -CONT $first
status=0
wait $first || status=$?
test $status = 1
echo '{"from":"0240000004","sent":"2024-12-07T18:01:00Z","text":"AS01 ADO 5 BOA 6 REJ 0 TOTAL 11"}' > more
mv more vote/inbox
wait_for_text vote/totals.csv 'National,100.0%,.*,15,26,1,42$'

trap 'kill $gateway' EXIT
kill $worker
wait $worker
