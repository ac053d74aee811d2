import ./plain { Images, Swaps, perm_of, small_degree }

fn chain_of(perms: [Perm]) -> Chain {
  var builder = Builder.new(small_degree, perms.map(perm => Frozen.of(perm)))
  var effort = Effort.new(1 << 40)
  builder.advance(edit effort)
  builder.finish()
}

fn elements_of(chain: Chain) -> Set<Images> {
  plain.all_products(small_degree, chain.generators.map(perm => perm.images))
}

fn members_at(chain: Chain, positions: [u16]) -> List<Perm> {
  size = elements_of(chain).size
  var effort = Effort.new(0)
  positions.map(at => chain.element(at % size, edit effort) else panic("too few elements"))
}

fn closed(whole: Chain, seeds: Seeds, effort: Size) -> Chain {
  var closure = Closure.new(whole, seeds)
  loop {
    var slice = Effort.new(effort)
    if closure.advance(edit slice) is some(chain) { return chain }
  }
}

fn is_normal(inner: Chain, outer: Chain, effort: Size) -> Bool {
  var check = NormalityCheck.new()
  loop {
    var slice = Effort.new(effort)
    if check.advance(inner, outer, edit slice) is some(verdict) { return verdict }
  }
}

test "closures and normality agree with brute force, however the work is sliced" (
  drawn: List<Swaps>,
  positions: List<u16>,
  effort: u8,
) {
  whole = chain_of(drawn.map(perm_of))
  elements = elements_of(whole)
  perms = members_at(whole, positions)
  closure = closed(whole, :listed(perms), effort)
  expect elements_of(closure) == plain.normal_closure(perms.map(perm => perm.images), elements)
  expect is_normal(closure, whole, effort)

  subgroup = chain_of(perms)
  expect is_normal(subgroup, whole, effort) == plain.is_normal(elements_of(subgroup), elements)
  expect is_normal(whole, subgroup, effort) == (elements_of(subgroup) == elements)
}

test "derived subgroups agree with brute force, however the work is sliced" (
  drawn: List<Swaps>,
  effort: u8,
) {
  whole = chain_of(drawn.map(perm_of))
  expect elements_of(closed(whole, :commutators, effort)) == plain.derived(elements_of(whole))
}
