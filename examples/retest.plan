saw 3 mm
bar sample 400 mm

test tensile
  length 120 mm
  condition untreated
  destroys
end

cut 120 mm from sample as t1
run tensile on t1
if failed
  cut 120 mm from sample as t2, t3
  run tensile on t2, t3
end
