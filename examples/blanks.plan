# Heat-treated specimens come from blanks, which go through the furnace with the steel for retests.
saw 3 mm
bar sample 1500 mm
treatments normalized, aged

test tensile
  length 250 mm
  condition normalized
  destroys
end

test charpy
  length 55 mm
  condition normalized, aged
  destroys
end

cut at least 300 mm from sample as spare    # This is kept untreated, in case of a dispute.
cut enough from sample as coupon
apply normalized to coupon

cut 250 mm from coupon as t1
run tensile on t1
if failed
  cut 250 mm from coupon as t2, t3
  run tensile on t2, t3
end

cut enough from coupon as strip
apply aged to strip
cut 55 mm from strip as c1, c2, c3
run charpy on c1, c2, c3
if failed
  cut 55 mm from strip as c4, c5, c6
  run charpy on c4, c5, c6
end
