# Acceptance tests for one heat of quenched and tempered bar.
saw 3 mm
bar sample 900 mm
treatments quenched, tempered, bent, aged

test bend
  length 150 to 200 mm
  condition untreated
  leaves bent
end

test rebend
  length 150 to 200 mm
  condition bent, aged
  destroys
end

test tensile
  length 120 mm
  condition quenched, tempered
  condition quenched, tempered, tempered
  destroys
end

test charpy
  length 55 mm
  condition quenched, tempered
  destroys
end

cut 150 mm from sample as b1
run bend on b1
if failed
  stop                    # The heat is rejected.
end
apply aged to b1
run rebend on b1

apply quenched to sample
apply tempered to sample

cut 171 mm from sample as blank
cut 55 mm from blank as c1, c2, c3
run charpy on c1, c2, c3
if failed
  cut 55 mm from sample as c4, c5, c6
  run charpy on c4, c5, c6
end

cut 120 mm from sample as t1
run tensile on t1
if failed
  apply tempered to sample
  cut 120 mm from sample as t2, t3
  run tensile on t2, t3
end
