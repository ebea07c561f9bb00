import ./old_module { Rupees }

expect grouped<Rupees>(0) == "0.00"
  and grouped<Rupees>(999.99) == "999.99"
  and grouped<Rupees>(1000) == "1,000.00"

expect grouped<Rupees>(99_999.5) == "99,999.50" and grouped<Rupees>(12_345_678) == "1,23,45,678.00"
