// The levels after the leading ones are the stabilizer of the leading points.
part of chain

spec fn Lead.fits(self, levels: [Level], degree: Degree) -> Bool {
  @depth <= levels.size
    and (every point in @points { point < degree })
    and (every depth in 0..@depth { @points.has(levels[depth].base) })
    and every generator in generators_at(levels, @depth) { generator.fixes_all(@points) }
}

proof fn later_fixes_lead(lead: Lead, levels: [Level], degree: Degree, depth: Int, perm: Perm) {
  require lead.fits(levels, degree), are_linked(levels, degree), lead.depth <= depth <= levels.size
  require perm.images.size == degree, generates(generators_at(levels, depth), perm)
  claim perm.fixes_all(lead.points)

  if lead.depth < depth { later_is_below(levels, lead.depth, depth, perm) }
  prove every point in lead.points { perm.fixes(point) } by {
    generated.keeps_fixed(generators_at(levels, lead.depth), point, perm)
  }
}

proof fn rest_is_stabilizer(chain: Chain) {
  spec levels = chain.levels
  spec lead = chain.lead
  claim every perm: Perm {
    if perm.images.size == chain.degree {
      generates(generators_at(levels, lead.depth), perm)
        == (chain.has(perm) and perm.fixes_all(lead.points))
    }
  } by {
    generated.has_subgroup(chain.generators, generators_at(levels, 0))
    if generates(generators_at(levels, lead.depth), perm) {
      later_fixes_lead(lead, levels, chain.degree, lead.depth, perm)
      if lead.depth > 0 { later_is_below(levels, 0, lead.depth, perm) }
    } else if chain.has(perm) and perm.fixes_all(lead.points) {
      residue_is_member(levels, lead.depth, perm)
    }
  }
}

// A level has been put in at `at`, with the generators of the one that was there.
spec fn has_new_level(before: [Level], after: [Level], at: Size) -> Bool {
  at <= before.size
    and after.size == before.size + 1
    and after[at].generators == generators_at(before, at)
    and (every depth in 0..at { after[depth] == before[depth] })
    and every depth in at + 1..after.size { after[depth] == before[depth - 1] }
}

proof fn new_level_is_linked(before: [Level], after: [Level], at: Size, degree: Degree) {
  require are_linked(before, degree), has_new_level(before, after, at)
  require after[at].coset_at.size == degree, every count in after[at].tried { count == 0 }
  require every generator in after[at].generators { generator.fixes(after[at].base) }
  claim are_linked(after, degree)

  generated.has_generators(after[at].generators)
}
