# This plan works as long as every test passes.
saw 3 mm
bar sample 400 mm
treatments annealed

test tensile
  length 120 mm
  condition untreated
  destroys
end

cut 120 mm from sample as t1
run tensile on t1
if failed
  run tensile on t1
  apply annealed to sample
end

cut 120 mm from sample as t2
run tensile on t2
if failed
  cut 120 mm from sample as t3, t4
end
