#!/bin/sh
# Tests the built program, $PROGRAM, with real helper processes. It runs in an empty folder.
set -eu

cat > firms <<'END'
#!/bin/sh
while read -r line; do
  echo "$line" >> asked
  id=${line#*\"id\":}
  case $line in
    *slow*) sleep 60 & echo $! > sleeper; wait ;;
    *) echo "{\"id\":${id%%,*},\"fields\":{\"size\":10}}" ;;
  esac
done
END
chmod +x firms

cat > helpers.json <<'END'
{"wanted": ["size"], "helpers": [{"name": "firms", "command": ["./firms"], "requires": ["domain"],
  "supplies": ["size"], "cents": 5, "timeout_seconds": 3}]}
END
printf 'domain,size\nslow,\nacme,\nacme,\nown,3\n' > leads.csv

"$PROGRAM" leads.csv --helpers helpers.json --budget 100 --out out > summary
grep -qx '10c of 100c spent on 2 questions' summary
test "$(wc -l < asked)" = 2
test "$(grep -c '^acme,10,team,firms' out/finished.csv)" = 2
grep -q '^own,3,team,team' out/finished.csv
grep -q "^slow,.*firms didn't answer in time" out/unfinished.csv
if kill -0 "$(cat sleeper)" 2> /dev/null; then echo "the helper's child outlived it"; exit 1; fi

# The program starts, but it can't find the helper's script.
sed 's|"./firms"|"sh", "./frims"|' helpers.json > misspelled.json
status=0
"$PROGRAM" leads.csv --helpers misspelled.json --budget 100 --out typo 2> errors || status=$?
test $status = 2
grep -q "can't start the helper firms" errors
test ! -s typo/leads.journal

rm firms
status=0
"$PROGRAM" leads.csv --helpers helpers.json --budget 100 --out other 2> errors || status=$?
test $status = 2
grep -q "can't start the helper firms" errors
