// Shares out the wood on offer among the lots that need it.
import ./units { Rank, Volume }

// `declined` has the stands that it won't take.
pub data Need { species: Text, rank: Rank, volume: Volume, declined: Set<Text> = Set() }

pub data Wood { stand: Text, species: Text, rank: Rank, volume: Volume }

// `need` and `supply` are positions in the lists that `allocate` was given.
pub data Share { need: Size, supply: Size, volume: Volume }

// Each need in turn takes from the first supplies that are comparable and have wood left.
pub fn allocate(needs: [Need], supplies: [Wood]) -> List<Share> {
  claim every share in result { is_comparable(share, needs, supplies) }

  // No wood is promised twice, and no lot gets more than it needs.
  claim every at, supply in supplies { taken_from(result, at) <= supply.volume.units }
  claim every at, need in needs { given_to(result, at) <= need.volume.units }

  // A need only goes short once all the wood that would do for it has been given out.
  claim every at, need in needs {
    given_to(result, at) == need.volume.units or every from, supply in supplies {
      if supply.would_do_for(need) { taken_from(result, from) == supply.volume.units }
    }
  }

  var shares = List<Share>(), left: List<Volume> = supplies.map(supply => supply.volume)
  for need_at, need in needs {
    var wanted = need.volume
    for supply_at, supply in supplies {
      invariant every share in shares { is_comparable(share, needs, supplies) }
      invariant every at, other in supplies {
        taken_from(shares, at) + left[at].units == other.volume.units
      }

      invariant given_to(shares, need_at) + wanted.units == need.volume.units
      invariant wanted == 0 or are_used_up(supplies[..supply_at], left, need)
      invariant every at, other in needs[..need_at] {
        given_to(shares, at) == other.volume.units or are_used_up(supplies, left, other)
      }

      invariant every at, other in needs {
        given_to(shares, at) <= if at <= need_at { other.volume.units } else { 0 }
      }

      if wanted == 0 { break }
      if left[supply_at] == 0 or supply.rank > need.rank or supply.species != need.species {
        continue
      }

      if need.declined.has(supply.stand) { continue }

      volume = min(wanted, left[supply_at])
      shares.push(Share { need: need_at, supply: supply_at, volume })
      left[supply_at] -= volume
      wanted -= volume
    }
  }

  shares
}

// The same species, at the same grade or a better one, in a stand that wasn't declined.
pub spec fn Wood.would_do_for(self, need: Need) -> Bool {
  @species == need.species and @rank <= need.rank and not need.declined.has(@stand)
}

spec fn are_used_up(supplies: [Wood], left: [Volume], need: Need) -> Bool {
  every at, supply in supplies {
    if supply.would_do_for(need) { at < left.size and left[at] == 0 }
  }
}

pub spec fn is_comparable(share: Share, needs: [Need], supplies: [Wood]) -> Bool {
  share.need < needs.size
    and share.supply < supplies.size
    and supplies[share.supply].would_do_for(needs[share.need])
}

pub spec fn taken_from(shares: [Share], supply: Int) -> Int {
  shares.sum(share => if share.supply == supply { share.volume.units } else { 0 })
}

pub spec fn given_to(shares: [Share], need: Int) -> Int {
  shares.sum(share => if share.need == need { share.volume.units } else { 0 })
}

test "needs share a supply, and pass over another species and a worse grade" {
  need = Need { species: "spruce", rank: 1, volume: 60 }
  supplies = [
    Wood { stand: "East", species: "pine", rank: 1, volume: 500 },
    Wood { stand: "East", species: "spruce", rank: 2, volume: 500 },
    Wood { stand: "East", species: "spruce", rank: 1, volume: 100 },
    Wood { stand: "East", species: "spruce", rank: 0, volume: 5 },
  ]
  expect allocate([need, need], supplies) == [
    Share { need: 0, supply: 2, volume: 60 },
    Share { need: 1, supply: 2, volume: 40 },
    Share { need: 1, supply: 3, volume: 5 },
  ]
}
