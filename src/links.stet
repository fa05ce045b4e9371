// How links are found:
//
// 1. A node tells an identifier's registrar when one of its records gains or loses the identifier.
// 2. The registrar introduces the records that hold it to each other, which starts their mergers.
//
// Each node is the registrar of some identifiers. registry.stet decides who is introduced to whom.
part of node

// The registrars would find every link in the end. Trying this node's own records first stops them
// from being carried off one at a time, when together they're the larger group.
fn Node.seek_links(edit self, record: Record, gained: [Identifier], edit work: Work) {
  claim @keeps_its_records(work, old self, old work)

  for identifier in gained {
    if @last_holders.put(identifier, record.id) is some(other)
        and @shelf.record(other) is not none {
      @send(
        @id,
        :about(record.id, :link(identifier, Sighting { record: other, node: @id })),
        edit work,
      )
    }
  }

  @announce(record, gained, is_held: true, edit work)
}

// Tells their registrars that a record has gained or lost these identifiers.
fn Node.announce(self, record: Record, identifiers: [Identifier], is_held: Bool, edit work: Work) {
  claim work.cargo() == (old work).cargo()

  for identifier in identifiers {
    notice = Notice { identifier, record: record.id, version: record.version, is_held }
    @send(registrar_of(identifier, @node_count), :notify(notice, @id), edit work)
  }
}

fn Node.register(edit self, notice: Notice, home: NodeId, edit work: Work) {
  claim @keeps_its_records(work, old self, old work)

  // Every introduction is sent, to a node where the later of its records has been.
  spec pairs = (old self).introductions_for(notice)
  claim work.has_sent(old work, @id, pairs.map(pair => @link_for(notice.identifier, pair)))

  @sightings[notice.record] = home
  introductions = @holders.get_or_insert(notice.identifier, Holders()).update(notice)
  for at, (earlier, later) in introductions {
    invariant work.has_sent(
      old work,
      @id,
      introductions[..at].map(pair => @link_for(notice.identifier, pair)),
    )

    other = Sighting { record: earlier, node: @sightings[earlier] }
    @send(@sightings[later], :about(later, :link(notice.identifier, other)), edit work)
  }
}

spec fn Node.introductions_for(self, notice: Notice) -> [Introduction] {
  var holders = @holders.get(notice.identifier) else Holders()
  holders.update(notice)
}

spec fn Node.link_for(self, identifier: Identifier, pair: Introduction) -> Envelope {
  (earlier, later) = pair
  other = Sighting { record: earlier, node: @sightings.get(earlier) else @id }
  Envelope { to: @sightings.get(later) else @id, message: :about(later, :link(identifier, other)) }
}
