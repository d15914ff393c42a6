fn f_tail(f: F64, added: Int, freedom: Int) -> F64 {
  p_value(
    Scatter { squares: F64(freedom) + f * F64(added), freedom: freedom + added },
    Scatter { squares: F64(freedom), freedom },
  )
}

test "p-values match a printed table of the F distribution" {
  expect f_tail(161.45, 1, 1).is_near(0.05, 1e-4)
  expect f_tail(3.708, 3, 10).is_near(0.05, 1e-4)
  expect f_tail(3.473, 6, 30).is_near(0.01, 1e-4)
  expect f_tail(1.603, 3, 10).is_near(0.25, 1e-4)
  expect f_tail(14.82, 1, 20).is_near(0.001, 1e-5)
}

test "with two added parameters, p-values match the closed form" {
  f = each(0.001, 0.5, 1.0, 4.0, 90.0)
  freedom = each(1, 2, 7, 60, 100_000)
  exact = (1.0 + 2.0 * f / F64(freedom)).pow(F64(freedom) / -2.0)
  expect f_tail(f, 2, freedom).is_near(exact, 1e-8)
}

test "the tolerated scatter matches a printed table of Student's t" {
  (freedom, t) = each((1, 6.314), (2, 2.920), (10, 1.812), (30, 1.697), (100_000, 1.645))
  squares = tolerated_squares(Scatter { squares: F64(freedom), freedom }, 0.1)
  expect (squares - F64(freedom)).sqrt().is_near(t, 1e-3)
}

test "a perfect fit beats any other, and ties with a perfect one" {
  perfect = Scatter { squares: 0.0, freedom: 5 }
  expect p_value(Scatter { squares: 1.0, freedom: 8 }, perfect) == 0.0
  expect p_value(Scatter { squares: 0.0, freedom: 8 }, perfect) == 1.0
  expect tolerated_squares(perfect, 0.1) == 0.0
}
