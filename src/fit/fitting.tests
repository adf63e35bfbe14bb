test "a fade time is at the limit if it's within the search's precision of the watched span" {
  (log_share, is_at_limit) = each((0.0, true), (-1e-5, true), (-1.1e-5, false))
  var model = Model(["a"], [1.0], [[0.5]], [40.0 * F64(log_share).exp()])
  model.mark_search_limit(search_limit(40.0))
  expect model.has_unseen_fade == is_at_limit
}
