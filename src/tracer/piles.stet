part of tracer

// Takes a slice as one that collects problems.
fn Tracer.as_pile(edit self, source: Snippet, take value: Value) -> Pile {
  if value is :pile(pile) { return pile }
  @let_go(source, value)
  :list(items) = value else return Pile {
    entries: [cause_at(source, @unknown_condition(source, [value]))],
    errors: none,
  }

  var pile = Pile { entries: [], errors: [], items: [] }
  for item in items {
    errors: List<Cause>? = if item is :error(inside) { inside } else { none }
    pile = pile.followed_by(Pile {
      entries: @raised(source, item),
      errors,
      items: [wording.wording_of(item)],
    })
  }

  pile
}

fn Tracer.merge_piles(
  edit self,
  source: Snippet,
  guard: Condition,
  take then: Value,
  take otherwise: Value,
  may_accept: MayAccept,
) -> Value {
  Pile { entries, errors, .. } = take @as_pile(source, then)
  other = @as_pile(source, otherwise)
  :pile(Pile {
    entries: causes.choose(guard, entries, other.entries, may_accept),
    errors: if errors is some(a) and other.errors is some(b) {
      causes.choose(guard, a, b, may_accept)
    } else {
      none
    },
  })
}

fn Tracer.join_errors(edit self, source: Snippet, errors: Value) -> Value? {
  match errors {
    :list([:error(a), :error(b)]) if @is_label_for(a, b) or @is_label_for(b, a) => {
      :error(@raised(source, :wording(wording.joined([:error(a), :error(b)]))))
    }
    :list(items) => {
      all = items.flat_map(item => @as_causes(source, item))
      @ledger.note_join(all)
      :error(all)
    }
    :pile(pile) => :error(try copy pile.errors)
    else => none
  }
}

// `errors.Join(ErrInvalid, err)` only wraps err, if that can't be nil here. But errors that are
// still being collected stay apart, even where one of them has to be set because two checks
// overlap.
fn Tracer.is_label_for(self, label: [Cause], error: [Cause]) -> Bool {
  causes.is_label(label, error)
    and not @ledger.is_collecting(label)
    and not @ledger.is_collecting(error)
    and @is_set_here(error)
}
