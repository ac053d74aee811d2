// The numbers below a chain's size correspond one to one with the elements of its group.
part of chain

// The product of the orbit sizes of the levels from `depth` on.
spec fn count_from(levels: [Level], depth: Int) -> Int {
  decreases levels.size - depth
  claim result >= 1

  if 0 <= depth < levels.size {
    levels[depth].cosets.size * count_from(levels, depth + 1)
  } else {
    1
  }
}

// The element of the group at `depth` that has this number.
spec fn element_from(levels: [Level], degree: Degree, depth: Int, number: Int) -> Perm {
  decreases levels.size - depth

  if depth < 0 or depth >= levels.size or number < 0 { return identity(degree) }
  cosets = levels[depth].cosets
  rest = element_from(levels, degree, depth + 1, number / cosets.size)
  product(rest, quotient(cosets[number % cosets.size].to_base, identity(degree)))
}

// The number of an element of the group at `depth`.
spec fn number_from(levels: [Level], depth: Int, perm: Perm) -> Int {
  decreases levels.size - depth

  if depth < 0 or depth >= levels.size { return 0 }
  level = levels[depth]
  if perm.images.size != level.coset_at.size { return 0 }
  digit = level.coset_at[perm.images[level.base]] else return 0
  digit
    + level.cosets.size * number_from(levels, depth + 1, product(perm, level.cosets[digit].to_base))
}

proof fn element_has_degree(levels: [Level], degree: Degree, depth: Int, number: Int) {
  require are_linked(levels, degree)
  decreases levels.size - depth
  claim element_from(levels, degree, depth, number).images.size == degree

  if 0 <= depth < levels.size and number >= 0 {
    element_has_degree(levels, degree, depth + 1, number / levels[depth].cosets.size)
  }
}

// Taking off a number's lowest digit moves on to the next level.
proof fn lowest_digit(levels: [Level], degree: Degree, depth: Int, number: Int) {
  require are_linked(levels, degree), 0 <= depth < levels.size, number >= 0

  spec cosets = levels[depth].cosets
  claim (number < count_from(levels, depth))
    == (number / cosets.size < count_from(levels, depth + 1))
  claim is_product(
    element_from(levels, degree, depth, number),
    cosets[number % cosets.size].to_base,
    element_from(levels, degree, depth + 1, number / cosets.size),
  )
}

proof fn number_has_element(levels: [Level], degree: Degree, depth: Int, number: Int) {
  require are_linked(levels, degree),
    0 <= depth <= levels.size,
    0 <= number < count_from(levels, depth)

  spec element = element_from(levels, degree, depth, number)

  decreases levels.size - depth

  claim generates(generators_at(levels, depth), element)
  claim number_from(levels, depth, element) == number

  if depth == levels.size {
    generated.has_identity(generators_at(levels, depth), element)
  } else {
    level = levels[depth]
    coset = level.cosets[number % level.cosets.size]
    rest = element_from(levels, degree, depth + 1, number / level.cosets.size)
    lowest_digit(levels, degree, depth, number)
    number_has_element(levels, degree, depth + 1, number / level.cosets.size)
    later_is_below(levels, depth, depth + 1, rest)
    generated.has_third(level.generators, element, coset.to_base, rest)
    prove product(element, coset.to_base) == rest
  }
}

proof fn element_has_number(levels: [Level], degree: Degree, depth: Int, perm: Perm) {
  require are_linked(levels, degree), are_all_tried(levels, 0), 0 <= depth <= levels.size
  require perm.images.size == degree, generates(generators_at(levels, depth), perm)

  spec number = number_from(levels, depth, perm)

  decreases levels.size - depth

  claim 0 <= number < count_from(levels, depth)
  claim element_from(levels, degree, depth, number) == perm

  if depth == levels.size {
    generated.only_identity(perm)
  } else {
    level = levels[depth]
    every_member_splits(level, generators_at(levels, depth + 1), perm)
    if level.coset_at[perm.images[level.base]] is some(digit) {
      rest = product(perm, level.cosets[digit].to_base)
      element_has_number(levels, degree, depth + 1, rest)
      prove number / level.cosets.size == number_from(levels, depth + 1, rest)
    }
  }
}

proof fn counts_members(chain: Chain) {
  claim chain.members().has_size(chain.count())

  all = Enumeration {
    perms: range_list(0, chain.count()).map(number => chain.element_numbered(number)),
  }

  lists_members(chain, all.perms)
}
