// Carrying out an approved move, which adds an edition to each of its rounds.
part of state

// Adds the move to its rounds, from its start date.
pub fn State.carry_out(edit self, id: Str, approved: Move) {
  proved require @starts_last(approved.to, approved)
  proved require if approved.from is some(from) { @starts_last(from, approved) }
  proved require @can_supply(approved.from, approved.proposal.stretch)
  proved require @has_room(approved.to, approved.proposal.stretch)

  if approved.from is some(from) {
    @pass_stretch(id, approved, from)
  } else {
    @add_houses(id, approved)
  }
}

fn State.pass_stretch(edit self, id: Str, approved: Move, from: Round) {
  proved require approved.from == from
  proved require @starts_last(from, approved) and @starts_last(approved.to, approved)
  proved require @can_spare(from, approved.proposal.stretch)
  proved require @has_room(approved.to, approved.proposal.stretch)

  claim if old @is_valid() { @is_valid() }

  // On any day, the two rounds have the same addresses between them as they would have had.
  claim every day: Date {
    is_permutation(
      @walk_on(from, day) + @walk_on(approved.to, day),
      old @walk_on(from, day) + old @walk_on(approved.to, day),
    )
  }

  // No other round changes, and nor does any earlier day.
  claim every round: Round {
    every day: Date {
      if day < approved.proposal.starts_on or (round != from and round != approved.to) {
        @walk_on(round, day) == old @walk_on(round, day)
      }
    }
  }

  // Each of the two rounds gains one edition, which is this move's, and nothing else changes.
  claim if old @is_valid() { is_carried_out(old self, self, id, approved) }
  claim has_gained(old self, self, from, id, approved)
  claim has_gained(old self, self, approved.to, id, approved)
  claim every number: Int {
    if number != from.number and number != approved.to.number {
      identical(@editions.row(number), old @editions.row(number))
    }
  }

  claim identical(self, State { ..old self, editions: @editions })
  claim @editions.has_same_origin(old @editions)  // so that `all_changes` can compare them

  Move { to, proposal, .. } = approved
  placement = approved.placement else panic("the first signature came with a place")
  walks = handover.hand_over(@final_walks(from, to), proposal.stretch, placement)
  prove if @is_valid() { handover.has_each_once(@final_walk(from), proposal.stretch) } by {
    giver_has_each_once(self, approved, from)
  }

  prove if @is_valid() {
    @final_walk(from).size <= frame.capacity(@current_shelves(from))
  }

  spec doors = proposal.stretch.walked(placement.is_reversed)
  prove doors.all(door => @final_walk(from).has(door))
  prove 1 <= walks.giver.size <= @final_walk(from).size
  prove if @is_valid() {
    1 <= walks.receiver.size <= frame.capacity(@current_shelves(to))
  }

  shorter = @edition_for(from, id, approved, walks.giver)
  longer = @edition_for(to, id, approved, walks.receiver)
  @add_edition(from, shorter)
  spec givers = @editions_of(from)
  prove identical(givers.last(), shorter)
  @add_edition(to, longer)

  // Each round now ends with its own new edition, as `is_carried_out` asks.
  prove identical(@editions_of(from), givers)
  prove identical(@editions_of(to).last(), longer)
  spec bare = Edition { move_id: id, starts_on: proposal.starts_on, walk: [] }
  prove ends_with(self, from, Edition { ..bare, walk: walks.giver })
  prove ends_with(self, to, Edition { ..bare, walk: walks.receiver })

  prove if old @is_valid() { do_rounds_always_fit(@editions, @shelf_records) }
  prove every day: Date {
    every address: Address {
      deliveries(@editions, address, day) == deliveries(old @editions, address, day)
    }
  } by {
    swap_keeps_deliveries(old self, self, from, to, address, day)
  }

  prove every day: Date {
    every address: Address {
      is_address(@editions, address, day) == is_address(old @editions, address, day)
    }
  }
}

fn State.add_houses(edit self, id: Str, approved: Move) {
  proved require approved.from is none and @starts_last(approved.to, approved)
  proved require @is_unbuilt(approved.proposal.stretch)
  proved require @has_room(approved.to, approved.proposal.stretch)

  claim if old @is_valid() { @is_valid() }

  // Each house is on no round before the start date, and on exactly one from then on.
  claim if old @is_valid() {
    every day: Date {
      every address: Address {
        if approved.proposal.stretch.has(address) {
          deliveries(@editions, address, day) == Int(day >= approved.proposal.starts_on)
        }
      }
    }
  }

  // The round gains one edition, which is this request's, and nothing else changes.
  claim is_carried_out(old self, self, id, approved)
  claim has_gained(old self, self, approved.to, id, approved)
  claim every number: Int {
    if number != approved.to.number { identical(@editions.row(number), old @editions.row(number)) }
  }

  claim identical(self, State { ..old self, editions: @editions })
  claim @editions.has_same_origin(old @editions)

  Move { to, proposal, .. } = approved
  placement = approved.placement else panic("the first signature came with a place")
  own = @final_walk(to)
  longer = handover.with_doors(own, proposal.stretch.addresses(), placement)
  spec houses = proposal.stretch.walked(placement.is_reversed)
  prove longer.size == own.size + proposal.stretch.size()
  prove every address: Address {
    longer.count_of(address) == own.count_of(address) + Int(proposal.stretch.has(address))
  } by {
    town.once_if_distinct(houses, address)
  }

  prove every day: Date {
    every address: Address {
      if proposal.stretch.has(address) { not is_address(@editions, address, day) }
    }
  }

  prove every day: Date {
    if day >= proposal.starts_on { identical(walk_in(@editions, to, day), own) }
  }

  @add_edition(to, @edition_for(to, id, approved, longer))
  prove if old @is_valid() { do_rounds_always_fit(@editions, @shelf_records) }
  prove every day: Date {
    every address: Address {
      deliveries(@editions, address, day)
        == deliveries(old @editions, address, day)
          + Int(day >= proposal.starts_on and proposal.stretch.has(address))
    }
  } by {
    gain_adds_deliveries(
      old self,
      self,
      to,
      Int(day >= proposal.starts_on and proposal.stretch.has(address)),
      address,
      day,
    )
  }
}

fn State.edition_for(self, round: Round, id: Str, approved: Move, walk: Walk) -> Edition {
  Edition {
    move_id: id,
    starts_on: approved.proposal.starts_on,
    walk,
    shelf_record_count: @shelf_records_of(round).size,
    new_houses: if approved.from is none { approved.proposal.stretch } else { none },
  }
}

fn State.add_edition(edit self, round: Round, added: Edition) {
  claim every other: Round {
    every day: Date {
      identical(
        @walk_on(other, day),
        if other == round and day >= added.starts_on {
          added.walk
        } else {
          old @walk_on(other, day)
        },
      )
    }
  }

  claim every other: Round {
    every day: Date {
      edition.shelf_record_count_on(@editions_of(other), day)
        == if other == round and day >= added.starts_on {
          added.shelf_record_count
        } else {
          edition.shelf_record_count_on(old @editions_of(other), day)
        }
    }
  }

  claim every day: Date {
    every address: Address {
      is_address(@editions, address, day)
        == (is_address(old @editions, address, day)
          or (day >= added.starts_on and added.adds(address)))
    }
  }

  spec fits = do_rounds_always_fit(old @editions, old @shelf_records)
    and added.shelf_record_count == old @shelf_records_of(round).size
    and 1 <= added.walk.size <= frame.capacity(old @current_shelves(round))
  claim if fits { do_rounds_always_fit(@editions, @shelf_records) }

  @editions.put(round.number, @editions_of(round) + [added])
  proof if fits {
    edition_keeps_fit(round, old @editions_of(round), @editions_of(round), @shelf_records_of(round))
  }
}

spec fn has_gained(before: State, after: State, round: Round, id: Str, approved: Move) -> Bool {
  was = before.editions_of(round)
  after.editions.row(round.number) is some(now)
    and now.size == was.size + 1
    and now[..was.size] == was
    and now[was.size].move_id == id
    and now[was.size].starts_on == approved.proposal.starts_on
}

// ## What a move needs
// feasibility.stet checks these, and gives the reason if one is missing.

// No move that's already approved for the round starts after this one.
pub spec fn State.starts_last(self, round: Round, request: Move) -> Bool {
  if @editions_of(round).last() is some(latest) { latest.starts_on <= request.proposal.starts_on }
}

pub spec fn State.can_supply(self, from: Round?, stretch: Stretch) -> Bool {
  if from is some(round) { @can_spare(round, stretch) } else { @is_unbuilt(stretch) }
}

// None of its numbers is an address on any day.
pub spec fn State.is_unbuilt(self, stretch: Stretch) -> Bool {
  every address: Address {
    if stretch.has(address) {
      address.is_new() and every round: Round {
        every it in @editions_of(round) { not it.adds(address) }
      }
    }
  }
}

// The round has every address of the stretch, and at least one more.
pub spec fn State.can_spare(self, round: Round, stretch: Stretch) -> Bool {
  own = @final_walk(round)
  (every address: Address {
    if stretch.has(address) { own.has(address) }
  }) and any address in own { not stretch.has(address) }
}

pub spec fn State.has_room(self, round: Round, stretch: Stretch) -> Bool {
  @final_walk(round).size + stretch.size() <= frame.capacity(@current_shelves(round))
}
