#!/bin/sh
# Runs the built worker, $PROGRAM, with real files and signals. It starts in an empty folder.
set -eu

mkdir -p vote/inbox
printf 'code\nADO\nBOA\n' > vote/candidates.csv
printf 'station,region,registered\nGA01,Greater Accra,500\nAS01,Ashanti,600\n' > vote/stations.csv
printf 'phone,name,station\n0240000001,Ama,GA01\n0240000004,Yaw,AS01\n' > vote/observers.csv
cat > vote/inbox/texts <<'END'
{"from":"0240000001","sent":"2024-12-07T18:00:00Z","text":"GA01 ADO 10 BOA 20 REJ 1 TOTAL 31"}
{"from":"0240000004","sent":"2024-12-07T18:00:00Z","text":"AS01 ADO 5 BOA 6 REJ 0 TOTAL 12"}
END

wait_for_text() {
  for _ in $(seq 300); do
    if grep -qs -- "$2" "$1"; then return; fi
    sleep 0.1
  done
  echo "expected '$2' in $1, but got: $(cat "$1")"
  exit 1
}

"$PROGRAM" run vote --snapshot-every 200ms &
worker=$!
trap 'kill $worker' EXIT
wait_for_text vote/totals.csv 'National,50.0%,.*,10,20,1,31$'

trap - EXIT
kill $worker
wait $worker
