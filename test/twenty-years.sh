#!/bin/sh
# Asks the built server its largest questions, checks the answers and prints how long each took. The
# scenes share one database, and each builds on those before it:
#
# 1. The reports, lists and histories, and a new limit, over twenty years of a campus.
# 2. Recording, voiding and correcting jobs, and a false alarm, on a machine with 30,000 top-ups.
# 3. A corrected gas, and then a corrected job, whose mixture reaches every machine and cylinder.
# 4. Retiring, reinstating and converting scene 2's machine, and a report with 1,000 retired.
# 5. A plan into a cylinder with 30,000 checks in one hour, and a missed year among 30,000 top-ups.
set -e
command -v psql > /dev/null || { echo "psql isn't installed" > "$SKIP_FILE"; exit 0; }

export ADMIN_TOKEN="a token that is only for this test"
"$PROGRAM" &
server=$!
trap 'kill $server' EXIT
curl -sf --retry 60 --retry-delay 1 --retry-connrefused -o /dev/null "$URL/healthz"

# There are 1,000 machines and 200,000 jobs. One machine has 10,000 of those, half start empty, and
# every job follows a gap of 1 g.
psql -q -v ON_ERROR_STOP=1 "$DATABASE_URL" <<'SQL'
insert into building (name) select 'B' || n from generate_series(1, 50) n;
insert into machine (building_id, name, gas, full_charge_g, starts_empty)
  select n % 50 + 1, 'M' || n, 'R410A', 10000, n % 2 = 1 from generate_series(1, 1000) n;
insert into cylinder (serial, gas, tare_g, fill_limit_g, opening_g, opened_at)
  select 'C' || n, 'R410A', 8000, 900000, 500000, '2000-01-01Z' from generate_series(1, 100) n;
insert into entry (kind, cylinder_id, machine_id, before_g, after_g, done_at, recorded_by)
  select 'add', n % 100 + 1, case when n % 20 = 0 then 1 else n % 999 + 2 end,
    499999 - n / 100 * 51, 499949 - n / 100 * 51, now() - (200000 - n) * interval '53 minutes', 1
  from generate_series(0, 199999) n;
analyze
SQL

# Fails unless the reply is a success that contains the first argument.
ask() {
  expected=$1 method=$2 path=$3
  curl -s --fail-with-body -X "$method" "$URL$path" -H "Authorization: Bearer $ADMIN_TOKEN" \
    ${4:+--json "$4"} -o reply -w "$method $path: %{size_download} bytes in %{time_total} s\n"
  grep -qF "$expected" reply || { head -c 500 reply; exit 1; }
}

# The last 365 days hold 9,916 jobs of 50 g, and that stays so for 52 minutes.
ask '"lost_g":495800,"buildings"' GET /reports/losses
ask '"vanished_g":9916,' GET /reports/vanished
ask '"vanished_g":200000,' GET "/reports/vanished?since=2000-01-01T00:00:00Z"
ask '"next"' GET /machines
ask '"weight_g":398000' GET /cylinders
ask '"lost_g":50' GET /machines/1/history
ask '"vanished_g":2000,' GET /cylinders/1/history
ask '"open_case_id"' POST /jobs \
  '{"kind":"add","cylinder_id":1,"machine_id":1,"before_g":398000,"after_g":397950}'
ask '"name":"Busy"' PATCH /machines/1 '{"name":"Busy"}'
ask '"percent":1' PUT /limit '{"percent":1}'

# A faulty client sends a small top-up every ten minutes. A late job, a correction and a void each
# have to look at the year up to every one of those.
psql -q -v ON_ERROR_STOP=1 "$DATABASE_URL" <<'SQL'
insert into machine (id, building_id, name, gas, full_charge_g, starts_empty)
  values (2000, 1, 'Flooded', 'R410A', 10000000, false);
insert into entry (id, kind, cylinder_id, machine_id, before_g, after_g, done_at, recorded_by)
  select 300000 + n, 'add', 1, 2000, 20000, 19999, now() - (30000 - n) * interval '10 minutes', 1
  from generate_series(1, 30000) n;
SQL

ask '"warnings":[]}' POST /jobs '{"kind":"add","cylinder_id":1,"machine_id":2000,
  "before_g":20000,"after_g":19999,"done_at":"2001-01-01T00:00:00Z"}'
ask '"name":"Faulty"' PATCH /machines/2000 '{"name":"Faulty"}'
curl -s --fail-with-body "$URL/entries/300001/void" -H "Authorization: Bearer $ADMIN_TOKEN" \
  --json '{"reason":"Sent by mistake."}'
ask '"lost_g":29999,"limit_g":100000}' GET /machines/2000

# One of its first top-ups is corrected, and then corrected back.
ask '"corrects_id":300002,"warnings":[]}' POST /entries/300002/correct \
  '{"reason":"Misread.","before_g":20000,"after_g":19000}'
ask '"lost_g":30998,' GET /machines/2000
job_id=$(psql -At "$DATABASE_URL" -c "select id from entry where corrects_id = 300002")
ask '"warnings":[]}' POST "/entries/$job_id/correct" \
  '{"reason":"It was right.","before_g":20000,"after_g":19999}'

# A smaller charge gives it a case, and closing that as a false alarm opens another.
ask '"full_charge_g":10000,' PATCH /machines/2000 '{"full_charge_g":10000}'
case_id=$(psql -At "$DATABASE_URL" -c "select id from repair_case where machine_id = 2000")
ask '"false_alarm":true' POST "/cases/$case_id/close" '{"resolution":"A typo.","false_alarm":true}'
ask '"lost_g":29999,' GET "/cases?status=open&machine_id=2000"
ask '"warnings":["over_full_charge"]' POST /jobs \
  '{"kind":"recover","cylinder_id":1,"machine_id":2000,"before_g":20000,"after_g":30001}'

# Long ago, the busiest machine was recovered into every cylinder. So correcting its gas has to
# follow a mixture through every job there is.
psql -q -v ON_ERROR_STOP=1 "$DATABASE_URL" <<'SQL'
insert into entry (id, kind, cylinder_id, machine_id, before_g, after_g, done_at, recorded_by)
  select 400000 + n, 'recover', n, 1, 500000, 500001, '2000-01-02Z', 1
  from generate_series(1, 100) n;
SQL

ask '"is_mixed":true' PATCH /machines/1 '{"gas":"R-22"}'
unmarked=$(psql -At "$DATABASE_URL" -c "select count(*) from
  (select is_mixed from machine union all select is_mixed from cylinder) vessel where not is_mixed")
[ "$unmarked" = 0 ]
ask '"is_mixed":true' PATCH /cylinders/1 '{"gas":"R-22","is_mixed":false}'

# So does correcting an even earlier job, which turns out to have put another gas into it.
ask '"warnings":[]' POST /jobs '{"kind":"add","cylinder_id":2,"machine_id":1,
  "before_g":500000,"after_g":500000,"done_at":"2000-01-01T12:00:00Z"}'
job_id=$(psql -At "$DATABASE_URL" -c "select id from entry order by done_at limit 1")
ask '"warnings":["mixed_gases"]' POST "/entries/$job_id/correct" \
  '{"reason":"Misread.","before_g":500001,"after_g":500000}'

# The machine with the most jobs is retired, reinstated and converted.
ask '"final_loss_g":0,"surplus_g":1}' POST /machines/2000/retire '{"reason":"Scrapped."}'
ask '"surplus_g":1}]' GET /machines/2000/history
ask '"lost_g":29999,' POST /machines/2000/reinstate '{"reason":"The wrong one."}'
ask '"replaced_by_id":1001,' POST /machines/2000/retire \
  '{"reason":"Converted.","convert_to":{"gas":"R-32","full_charge_g":9000}}'

# Then so is every other that has had a job, with 1 g of its charge left.
psql -q -v ON_ERROR_STOP=1 "$DATABASE_URL" <<'SQL'
begin;
insert into retirement (machine_id, reason, retired_at, handed_over_g, retired_by)
  select id, 'Scrapped.', date_trunc('milliseconds', now()), 9999, 1 from machine where id <= 1000;
update machine set retired_at = date_trunc('milliseconds', now()) where id <= 1000;
commit;
SQL

ask '"final_loss_g":1,' GET /reports/losses
ask '"final_loss_g":1,' GET "/machines?status=retired"
ask '"percent":2' PUT /limit '{"percent":2}'

# A cylinder has 30,000 checks in one hour, which were recorded latest first. A machine had 30,000
# top-ups, and enough have dropped out that it's under its limit today.
psql -q -v ON_ERROR_STOP=1 "$DATABASE_URL" <<'SQL'
insert into cylinder (id, serial, gas, tare_g, fill_limit_g, opening_g, opened_at)
  values (200, 'Crowded', 'R410A', 8000, 50000, 20000, '2000-01-01Z');
insert into entry (id, kind, cylinder_id, before_g, after_g, done_at, recorded_by)
  select 500000 + n, 'check', 200, 20000 + n, 20000 + n, now() - n * interval '0.1 seconds', 1
  from generate_series(1, 30000) n;
insert into machine (id, building_id, name, gas, full_charge_g, starts_empty)
  values (3000, 1, 'Missed', 'R410A', 200000, false);
insert into entry (id, kind, cylinder_id, machine_id, before_g, after_g, done_at, recorded_by)
  select 600000 + n, 'add', 200, 3000, 20000, 19999,
    now() - interval '480 days' + n * interval '10 minutes', 1
  from generate_series(1, 30000) n;
SQL

ask '"weight_g":20001,"contents_g":12001,"reserved_g":0,"room_g":8000}' GET /cylinders/200
ask '"status":"open"' POST /plans '{"cylinder_id":200,"machine_id":3000,"expected_g":8000}'
ask '"status":"open"' GET "/plans?cylinder_id=200"

# Reinstating it finds the year that was over. Once that's repaired, a smaller charge opens nothing.
ask '"percent":10' PUT /limit '{"percent":10}'
ask '"final_loss_g":200000,' POST /machines/3000/retire '{"reason":"Scrapped."}'
ask '"open_case_id"' POST /machines/3000/reinstate '{"reason":"The wrong one."}'
ask '"lost_g":20001,"limit_g":20000,' GET "/cases?machine_id=3000"
case_id=$(psql -At "$DATABASE_URL" -c "select id from repair_case where machine_id = 3000")
ask '"false_alarm":false' POST "/cases/$case_id/close" '{"resolution":"Brazed."}'
ask '"full_charge_g":10000,' PATCH /machines/3000 '{"full_charge_g":10000}'
ask '"items":[]' GET "/cases?status=open&machine_id=3000"
