expect dollars(0) == "0.00" and dollars(5) == "0.05" and dollars(123_550) == "1235.50"
