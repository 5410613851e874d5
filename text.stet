// What a person is told of a comparison, or of a failure.

part of streamprint

// Says in one line what the most serious difference is, and then what each list has to add.
Comparison is Shown {
  fn text(self) -> Text {
    claim result.starts_with(@headline())

    @headline()
      + listing_text("records", @records, surplus => "{surplus}")
      + listing_text("keys", @keys, key => "{key}")
  }
}

fn Comparison.headline(self) -> Text {
  // Workers that split by key ignore `order`, so they have to be told what's known of key order.
  claim if @contents is :probably_same and @order is :differs(_) {
    match @key_order {
      some(:differs(_)) => result.starts_with("key order differs")
      some(:probably_same) => result.ends_with("key order probably match")
      none => result.ends_with("; key order wasn't checked")
    }
  }

  if @contents is :differs(buckets) { return "contents differ{in_buckets_text(buckets)}" }

  match (@key_order, @order) {
    (some(:differs(buckets)), _) =>
      "key order differs{in_buckets_text(buckets)}; contents probably match"
    (some(:probably_same), :differs(_)) => "order differs; contents and key order probably match"
    (none, :differs(buckets)) =>
      "order differs{in_buckets_text(buckets)}; contents probably match; key order wasn't checked"
    (_, :probably_same) => "contents and order probably match"
  }
}

// Returns the words that say where a finding's trouble is, as in " in buckets 3, 5".
fn in_buckets_text(buckets: [Size]) -> Text {
  if buckets.is_empty() { return "" }

  (shown, left_out) = cut_short(buckets)
  noun = if buckets.size == 1 { "bucket" } else { "buckets" }
  rest = if left_out > 0 { " and {left_out} more" } else { "" }
  " in {noun} {shown.map(at => "{at}").join(", ")}{rest}"
}

fn listing_text<Item>(title: Str, listing: Listing<Item>, describe: fn(Item) -> Text) -> Text {
  match listing {
    :not_kept | :probably([]) => ""
    :gave_up => "\nthe list of {title} gave up, and a larger allowance may help"
    :probably(items) => {
      (shown, left_out) = cut_short(items)
      var text = "\n{title}, probably:"
      for item in shown { text.add("\n  {describe(item)}") }
      if left_out > 0 { text.add("\n  and {left_out.with_commas()} more") }
      text
    }
  }
}

const max_items_shown = 10

// Returns the items that are shown, and how many are left out.
fn cut_short<Item>(items: [Item]) -> ([Item], Int) {
  shown = items.first_items(max_items_shown)
  (shown, items.size - shown.size)
}

Surplus is Shown {
  fn text(self) -> Text {
    "({@record.key}, {@record.hash}): the {@side.name} has {@copies.with_commas()} more"
  }
}

DifferentBucketCounts is Shown {
  fn text(self) -> Text {
    "one summary has {@first} buckets and the other has {@second}"
  }
}

JoinError is Shown {
  fn text(self) -> Text {
    match self {
      :different_bucket_counts => "the tallies have different numbers of buckets"
      :different_key_tracking => "only one of the tallies tracks key order"
      :too_many_records => "the tallies have more than 2^63 - 1 records between them"
      :different_allowances(first, second) => "the tallies have allowances of {first} and {second}"
      :different_key_limits(first, second) =>
        "the first tally has {limit_text(first)}, and the second has {limit_text(second)}"
    }
  }
}

fn limit_text(limit: KeyLimit?) -> Text {
  if limit is some(most) { "a key limit of {most}" } else { "no key limit" }
}

Unreadable is Shown {
  fn text(self) -> Text {
    "the fingerprint's bytes are damaged, or are of another kind"
  }
}
