// Lemmas about sums over a Map's keys.

pub spec fn one_if(condition: Bool) -> Int {
  if condition { 1 } else { 0 }
}

pub spec fn only_if(condition: Bool, amount: Int) -> Int {
  if condition { amount } else { 0 }
}

// Two sums, in any order, are equal if each key adds the same to both.
pub proof fn same_terms<K: Equal + Exact>(a: [K], b: [K], f: fn(K) -> Int, g: fn(K) -> Int) {
  require a.all_distinct(key => key), b.all_distinct(key => key)
  require every key in a { f(key) == only_if(b.has(key), g(key)) }
  require every key in b { a.has(key) or g(key) == 0 }
  decreases a.size
  claim a.sum(f) == b.sum(g)

  last = a.last() else return sum_bounds(b, g, 0, 0)
  if b.find(last) is some(at) {
    distinct_without(b, at, key => key)
    same_terms(a[..a.size - 1], b.without(at), f, g)
  } else {
    same_terms(a[..a.size - 1], b, f, g)
  }
}

pub proof fn one_term<K: Equal + Exact>(keys: [K], chosen: K, f: fn(K) -> Int) {
  require keys.all_distinct(key => key)
  decreases keys.size
  claim keys.sum(f)
    == only_if(keys.has(chosen), f(chosen)) + keys.sum(key => only_if(key != chosen, f(key)))

  if keys.size > 0 { one_term(keys[..keys.size - 1], chosen, f) }
}

pub proof fn one_term_differs<K: Equal + Exact>(
  a: [K],
  b: [K],
  changed: K,
  f: fn(K) -> Int,
  g: fn(K) -> Int,
) {
  require a.all_distinct(key => key), b.all_distinct(key => key)
  require every key in a { key == changed or f(key) == only_if(b.has(key), g(key)) }
  require every key in b { key == changed or a.has(key) or g(key) == 0 }
  claim a.sum(f) - only_if(a.has(changed), f(changed))
    == b.sum(g) - only_if(b.has(changed), g(changed))

  one_term(a, changed, f)
  same_terms(a, b, key => only_if(key != changed, f(key)), key => only_if(key != changed, g(key)))
}
