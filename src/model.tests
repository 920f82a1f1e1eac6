// Random wishes, and a slow, plain account of who gets what under them. It uses none of the
// program's code, and counts in whole numbers. It gives that account twice: `who_gets` follows each
// route by itself, and `fates` joins routes through the same people, to find each gap's lines.
import big { Integer }
import random

pub const people: [Str] = ["Ann", "Bob", "Cy", "Di", "Ed"]
pub const things: [Str] = ["car", "boat", "anything else"]

// A share is divided by a factor of 36 at each of at most 16 steps, and then perhaps among the
// others or the last resort, by any number up to 36. So this always divides.
pub const whole = i128(36.pow(8)) * 36.pow(9) * (25 * 7 * 11 * 13 * 17 * 19 * 23 * 29 * 31)

type Portion = one_over(Int) | cents(Int) | rest

fn worth_in_cents(thing: Str) -> Int {
  if thing == "car" { 600_00 } else { 1_200_30 }
}

// A source is "car", "boat", "everything" or "the remainder". A lone heir may be "the remainder"
// or "the others", and a lone condition "anyone".
data Bequest { source: Text, size: Portion, heirs: List<Text>, line: Int = 0 }
data Fallback { condition: List<Text>, bequest: Bequest }

pub type Wishes {
  gifts: List<Bequest>,
  fallbacks: List<Fallback>,
  last_resort: List<Text> = [],
  car_sign: Char = '$',
  boat_sign: Char = '$',
}

fn some_people(edit rng: random.Rng, most: Int, among: [Str] = people) -> List<Text> {
  var chosen = among.map(name => copy name)
  rng.shuffle(edit chosen)
  chosen.truncate(1 + rng.below(most))
  chosen
}

fn pick(edit rng: random.Rng, choices: [Str]) -> Text { choices[rng.below(choices.size)] }

pub fn random_wishes(seed: u64) -> Wishes {
  var rng = random.new(seed), wishes = Wishes { gifts: [], fallbacks: [] }
  for _ in 0..rng.below(6) {
    source = pick(edit rng, ["car", "car", "boat", "the remainder", "the remainder", "everything"])
    wishes.gifts.push(Bequest {
      source,
      size: :one_over(1 + rng.below(3)),
      heirs: some_people(edit rng, 3),
    })
  }

  for _ in 0..rng.below(10) {
    source = pick(edit rng, ["everything", "everything", "everything", "car", "the remainder"])
    heirs: List<Text> = if rng.below(8) == 0 { ["the remainder"] } else { some_people(edit rng, 3) }
    size = Portion.one_over(if rng.below(4) == 0 { 2 } else { 1 })
    condition = some_people(edit rng, if rng.below(3) == 0 { 2 } else { 1 })
    wishes.fallbacks.push(Fallback { condition, bequest: Bequest { source, size, heirs } })
  }

  wishes.numbered()
}

pub const larger_family: List<Str> = people + ["Flo", "Gus"]

// Few gifts, and a substitute for everyone, so that there are long routes and separate circles.
pub fn chained_wishes(seed: u64) -> Wishes {
  var rng = random.new(seed), wishes = Wishes { gifts: [], fallbacks: [] }
  for _ in 0..=rng.below(2) {
    source = pick(edit rng, ["car", "the remainder", "everything"])
    heirs = some_people(edit rng, 2, larger_family)
    wishes.gifts.push(Bequest { source, size: :one_over(1 + rng.below(2)), heirs })
  }

  for person in larger_family {
    wishes.fallbacks.push(chain_link(edit rng, [person], "everything"))
  }

  for _ in 0..rng.below(8) {
    source = pick(edit rng, ["everything", "everything", "car", "the remainder"])
    condition = some_people(edit rng, 3, larger_family)
    wishes.fallbacks.push(chain_link(edit rng, condition, source))
  }

  wishes.numbered()
}

fn chain_link(edit rng: random.Rng, condition: List<Text>, source: Str) -> Fallback {
  others = larger_family.filter(name => not condition.has(name))
  heirs: List<Text> = if rng.below(12) == 0 {
    ["the remainder"]
  } else {
    some_people(edit rng, 2, others)
  }

  Fallback { condition, bequest: Bequest { source, size: :one_over(1 + rng.below(2)), heirs } }
}

pub const clan: List<Str> = larger_family + ["Hal", "Ida"]

// Each source has seven to nine people who stand in for each other, so that a share may be on a
// great many routes at once. Dividing by 9 counts as two steps, but there are only nine of those.
pub fn tangled_wishes(seed: u64) -> Wishes {
  var rng = random.new(seed), wishes = Wishes { gifts: [], fallbacks: [] }
  for source in ["car", "boat", "the remainder"] {
    if rng.below(3) == 0 { continue }
    members = clan[..7 + rng.below(3)]
    heirs = some_people(edit rng, 1, members)
    wishes.gifts.push(Bequest { source, size: :one_over(1 + rng.below(2)), heirs })

    // One sentence is about them all, or each has their own.
    all = members.map(name => copy name)
    conditions: List<List<Text>> = if rng.below(2) == 0 { [all] } else { all.map(name => [name]) }
    heir_count = [3, 6, 9, 9][rng.below(4)]
    for condition in conditions {
      var others = (clan + ["Zed"]).map(name => copy name)
      rng.shuffle(edit others)
      others.truncate(heir_count)
      bequest = Bequest { source, size: :one_over(1), heirs: others }
      wishes.fallbacks.push(Fallback { condition, bequest })
    }
  }

  wishes.numbered()
}

// Adds sums of money, and gifts of the rest of a thing, anywhere among the other gifts.
pub fn Wishes.with_money(take self, seed: u64) -> Wishes {
  var rng = random.new(~seed)
  for _ in 0..=rng.below(3) {
    source = pick(edit rng, ["car", "boat", "boat"])
    size: Portion = match rng.below(12) {
      0..=4 => :rest
      5 => :cents(worth_in_cents(source) / 6 * (5 + rng.below(3)))
      else => :cents(worth_in_cents(source) / 6 * (1 + rng.below(3)))
    }

    gift = Bequest { source, size, heirs: some_people(edit rng, 2) }
    @gifts.insert(rng.below(@gifts.size + 1), gift)
  }

  @numbered()
}

// Sends the shares of about a third of the substitute sentences to the others.
pub fn Wishes.with_others(take self, seed: u64) -> Wishes {
  var rng = random.new(seed +% 1)
  for edit fallback in @fallbacks {
    if rng.below(3) == 0 { fallback.bequest.heirs = ["the others"] }
  }

  self
}

// Makes one or two of the substitute sentences about anyone, and drops some, to leave shares for
// them to cover.
pub fn Wishes.with_anyone(take self, seed: u64) -> Wishes {
  var rng = random.new(seed +% 2)
  @fallbacks.retain(_ => rng.below(4) > 0)
  if @fallbacks.is_empty() { return self }
  for _ in 0..=rng.below(2) {
    @fallbacks[rng.below(@fallbacks.size)].condition = ["anyone"]
  }

  @numbered()
}

// Its people may have gifts and substitutes of their own, or not.
pub fn Wishes.with_last_resort(take self, seed: u64) -> Wishes {
  var rng = random.new(seed +% 4)
  Wishes { ..self, last_resort: some_people(edit rng, 3, larger_family) }
}

const signs = ['$', '£', '€', '¥', '₹']

// The car and the boat are in the same currency about half of the time.
pub fn Wishes.with_currencies(take self, seed: u64) -> Wishes {
  var rng = random.new(seed +% 5)
  @car_sign = signs[rng.below(5)]
  @boat_sign = if rng.below(3) == 0 { @car_sign } else { signs[rng.below(5)] }
  self
}

fn Wishes.sign_of(self, thing: Str) -> Char {
  if thing == "car" { @car_sign } else { @boat_sign }
}

// The list of things is on line 0, and any last resort is on the last line.
fn Wishes.numbered(take self) -> Wishes {
  for at in 0..@gifts.size { @gifts[at].line = 1 + at }
  for at in 0..@fallbacks.size { @fallbacks[at].bequest.line = 1 + @gifts.size + at }
  self
}

pub fn Wishes.text(self) -> Text {
  var text = "I have {@car_sign}600 in my car and {@boat_sign}1,200.30 in my boat.\n"
  for gift in @gifts {
    text.add("I leave {@written(gift)} {gift.source} to {gift.heirs.join(" and ")}.\n")
  }

  for Fallback { condition, bequest } in @fallbacks {
    text.add("If {condition.join(" and ")} die first, {@written(bequest)} their shares")
    text.add(" of {bequest.source} go to {bequest.heirs.join(" and ")}.\n")
  }

  if not @last_resort.is_empty() {
    text.add("If all else fails, everything goes to {@last_resort.join(" and ")}.\n")
  }

  text
}

fn Wishes.written(self, bequest: Bequest) -> Text {
  match bequest.size {
    :one_over(divisor) => "1/{divisor} of"
    :cents(cents) => "{@sign_of(bequest.source)}{cents / 100}.{(cents % 100).zero_pad(2)} from"
    :rest => "the rest of"
  }
}

// Returns how much of a thing, out of `whole`, each person gets, and how much "nobody" does.
pub fn Wishes.who_gets(self, thing: Str, absent: [Text]) -> Map<Text, i128> {
  var tally = Tally { wishes: self, absent, amounts: Map() }
  tally.share_out(thing, whole)
  tally.amounts
}

// Returns the total that a person's row, or that of "nobody", begins with.
pub fn Wishes.total(self, name: Text, absent: [Text]) -> Text? {
  var figures = List<Text>()
  for sign in signs {
    // This counts in cents over `whole`, which is too fine for 128 bits.
    var sum = Integer.from_int(0), has_share = false
    for thing in ["car", "boat"].filter(thing => @sign_of(thing) == sign) {
      amount = @who_gets(thing, absent).get(name) else continue
      sum = sum.add(Integer.from_i128(amount).mul_int(worth_in_cents(thing)))
      has_share = true
    }

    if has_share { figures.push(figure(sign, sum)) }
  }

  if figures.is_empty() { return none }
  if @who_gets("anything else", absent).has(name) { figures.push("unvalued") }
  "Total {figures.join(" + ")}"
}

fn figure(sign: Char, sum: Integer) -> Text {
  cent = Integer.from_i128(whole)
  division = sum.add(cent.mul_int(50)).div_rem_floor(cent.mul_int(100)) else panic("it isn't 0")
  dollars = division.quotient.to_int() else panic("it's no more than both things are worth")
  about = if cent.mul_int(100 * dollars) == sum { "" } else { "about " }
  "{about}{sign}{dollars.with_commas()}"
}

// Returns the people in each circle that some part of a thing goes round.
pub fn Wishes.circles(self, thing: Str, absent: [Text]) -> List<List<Text>> {
  var tally = Tally { wishes: self, absent, amounts: Map() }
  tally.share_out(thing, whole)
  tally.circles
}

type Tally {
  wishes: read Wishes,
  absent: [Text],
  amounts: Map<Text, i128>,
  circles: List<List<Text>> = [],
}

fn Tally.credit(edit self, name: Str, amount: i128) {
  if amount > 0 { @amounts.get_or_insert(name, 0) += amount }
}

fn Tally.share_out(edit self, source: Str, amount: i128) {
  gifts = @wishes.gifts_of(source)
  left = @carry_out(gifts, source, amount, [], []) else return @credit("nobody", amount)
  if source == "the remainder" {
    @credit("nobody", left)
  } else {
    @share_out("the remainder", left)
  }
}

// Returns what the bequests leave, or does nothing and returns none if they ask for too much.
// `history` is the gift that the amount began in, and the sentences that have passed it on since.
fn Tally.carry_out(
  edit self,
  bequests: [Bequest],
  source: Str,
  amount: i128,
  route: [Text],
  history: [Bequest],
) -> i128? {
  if bequests.sum(bequest => sixths(bequest, bequests)) > 6 { return none }
  for bequest in bequests {
    for heir in bequest.heirs {
      share = amount / 6 * sixths(bequest, bequests) / bequest.heirs.size
      @give(heir, source, share, route, history + [bequest])
    }
  }

  amount / 6 * (6 - bequests.sum(bequest => sixths(bequest, bequests)))
}

// Returns how much one of the bequests from a source asks for.
fn sixths(bequest: Bequest, all: [Bequest]) -> Int {
  match bequest.size {
    :one_over(divisor) => 6 / divisor
    :cents(cents) => 6 * cents / worth_in_cents(bequest.source)
    :rest => max(6 - all.filter(other => other.size != :rest).sum(other => sixths(other, all)), 0)
  }
}

fn Tally.give(edit self, heir: Text, source: Str, amount: i128, route: [Text], history: [Bequest]) {
  if route.has(heir) or heir == source {
    if amount > 0 {
      @circles.push_unique(route[(route.find(heir) else 0)..].sorted())
    }

    return @credit("nobody", amount)
  }

  if heir == "the remainder" { return @share_out(heir, amount) }
  if heir == "the others" {
    companions: List<Text> = if history.size > 2 { history[history.size - 2].heirs } else { [] }
    others = @wishes.among_others(amount, companions, history[0], source, @absent)
    if others.is_empty() { @lapse(amount) }
    for (name, share) in others { @credit(name, share) }
    return
  }

  if not @absent.has(heir) { return @credit(heir, amount) }

  bequests = @wishes.fallbacks_of(heir, source, @absent)
  left = @carry_out(bequests, source, amount, route + [heir], history)
    else return @credit("nobody", amount)
  @lapse(left)
}

fn Tally.lapse(edit self, amount: i128) {
  present = @wishes.last_resort.filter(name => not @absent.has(name))
  if present.is_empty() { @credit("nobody", amount) }
  for name in present { @credit(name, amount / present.size) }
}

// Divides an amount that began in `gift`. `companions` are the substitutes that its last holder was
// one of. The list is empty if there are no others.
fn Wishes.among_others(
  self,
  amount: i128,
  companions: [Text],
  gift: Bequest,
  source: Str,
  absent: [Text],
) -> List<(Text, i128)> {
  gifts = @gifts_of(source)
  weights: List<(Text, Int)> = if companions.any(name => not absent.has(name)) {
    companions.map(name => (copy name, 1))
  } else if gift.size is :cents(_) {
    gift.heirs.map(name => (copy name, 1))
  } else {
    gifts.filter(other => other.size is not :cents(_)).flat_map(other => {
      other.heirs.map(name => (copy name, 6 * sixths(other, gifts) / other.heirs.size))
    })
  }

  in_ratio(amount, weights.filter(((name, weight)) => weight > 0 and not absent.has(name)))
}

fn in_ratio(amount: i128, weights: [(Text, Int)]) -> List<(Text, i128)> {
  weights.map(((name, weight)) => (copy name, amount / weights.sum(each => each.1) * weight))
}

fn Wishes.gifts_of(self, source: Str) -> List<Bequest> {
  @gifts.filter(gift => {
    gift.source == source or gift.source == "everything" and source != "the remainder"
  })
}

fn Wishes.fallbacks_of(self, person: Text, source: Str, absent: [Text]) -> List<Bequest> {
  of_source = @fallbacks.filter(fallback => [source, "everything"].has(fallback.bequest.source))
  var relevant = of_source.filter(fallback => {
    fallback.condition.has(person) and Set.of(absent).has_all(Set.of(fallback.condition))
  })

  if relevant.is_empty() {
    relevant = of_source.filter(fallback => {
      fallback.condition == ["anyone"]
        and not fallback.bequest.heirs.any(heir => heir == person or heir == source)
    })
  }

  narrowest = relevant.filter(fallback => not relevant.any(other => {
    demands(other).size > demands(fallback).size and demands(other).has_all(demands(fallback))
  }))

  narrowest.map(fallback => fallback.bequest)
}

// All that has to be so for a sentence to apply.
fn demands(fallback: Fallback) -> Set<Text> {
  Set.of((fallback.condition + [fallback.bequest.source]).filter(word => word != "everything"))
}

// A gap's lines are counted from 0, and are in order.
pub type Fate = person(Text) | gap(reason: Text, lines: List<Int>)

// Returns how much of a thing, out of `whole`, ends up each way.
pub fn Wishes.fates(self, thing: Str, absent: [Text]) -> Map<Fate, i128> {
  var ledger = Ledger { wishes: self, absent, amounts: Map() }
  ledger.share_out(thing, whole, [])
  ledger.amounts
}

// Returns the most routes that any share of a thing is on at once, as README.md counts them.
pub fn Wishes.most_routes(self, thing: Str, absent: [Text]) -> Int {
  var ledger = Ledger { wishes: self, absent, amounts: Map() }
  ledger.share_out(thing, whole, [])
  ledger.most_routes
}

type Ledger { wishes: read Wishes, absent: [Text], amounts: Map<Fate, i128>, most_routes: Int = 0 }

// An amount that has come to `holder`, through these absent people and these sentences.
// `companions` are the substitutes that the last person to have it was one of.
data Part {
  holder: Text,
  amount: i128,
  passed: List<Text>,
  lines: List<Int>,
  companions: List<Text> = [],
}

fn Ledger.credit(edit self, fate: Fate, amount: i128) {
  if amount > 0 { @amounts.get_or_insert(fate, 0) += amount }
}

fn Ledger.lose(edit self, reason: Str, lines: [Int], amount: i128) {
  @credit(:gap(reason, Set.of(lines).keys().sorted()), amount)
}

fn Ledger.lapse(edit self, reason: Str, lines: [Int], amount: i128) {
  if @wishes.last_resort.is_empty() { return @lose(reason, lines, amount) }
  present = @wishes.last_resort.filter(name => not @absent.has(name))
  last_line = 1 + @wishes.gifts.size + @wishes.fallbacks.size
  if present.is_empty() { @lose(reason, lines + [last_line], amount) }
  for name in present { @credit(:person(name), amount / present.size) }
}

// `sent_by` are the sentences that brought the amount to this source.
fn Ledger.share_out(edit self, source: Str, amount: i128, sent_by: List<Int>) {
  gifts = @wishes.gifts_of(source)
  lines = sent_by + gifts.map(gift => gift.line)
  left = 6 - gifts.sum(gift => sixths(gift, gifts))
  if left < 0 { return @lose("{source} promised twice", lines, amount) }

  for gift in gifts {
    for holder in gift.heirs {
      share = amount / 6 * sixths(gift, gifts) / gift.heirs.size
      @follow(source, gift, Part {
        holder,
        amount: share,
        passed: [],
        lines: sent_by + [gift.line],
      })
    }
  }

  if source == "the remainder" {
    @lose("not given", lines, amount / 6 * left)
  } else {
    @share_out("the remainder", amount / 6 * left, sent_by)
  }
}

fn Ledger.follow(edit self, source: Str, gift: Bequest, share: Part) {
  var parts: List<Part> = [share]
  while not parts.is_empty() {
    var waiting = List<Part>()
    for part in parts {
      if part.passed.has(part.holder) or part.holder == source {
        @lose("circle", part.lines, part.amount)
      } else if part.holder == "the remainder" {
        @share_out(part.holder, part.amount, part.lines)
      } else if part.holder == "the others" {
        others = @wishes.among_others(part.amount, part.companions, gift, source, @absent)
        if others.is_empty() { @lapse("no others", part.lines, part.amount) }
        for (name, amount) in others { @credit(:person(name), amount) }
      } else if @absent.has(part.holder) {
        waiting.push(part)
      } else {
        @credit(:person(part.holder), part.amount)
      }
    }

    routes = waiting.group_by(part => (copy part.holder, part.passed.sorted()))
    if share.amount > 0 { @most_routes = max(@most_routes, routes.size) }
    parts = []
    for _, met in routes {
      for part in together(met, @absent) { parts.append(@pass_on(source, part)) }
    }
  }
}

// Parts that meet have all of each other's lines, and are one if they have the same others.
fn together(parts: [Part], absent: [Text]) -> List<Part> {
  lines = Set.of(parts.flat_map(part => part.lines)).keys()
  parts
    .group_by(part => part.companions.filter(name => not absent.has(name)).sorted())
    .map((_, alike) => Part { ..alike[0], amount: alike.sum(part => part.amount), lines })
}

fn Ledger.pass_on(edit self, source: Str, part: Part) -> List<Part> {
  bequests = @wishes.fallbacks_of(part.holder, source, @absent)
  lines = part.lines + bequests.map(bequest => bequest.line)
  left = 6 - bequests.sum(bequest => sixths(bequest, bequests))
  if left < 0 {
    @lose("two substitutes for {part.holder}", lines, part.amount)
    return []
  }

  @lapse("no substitute for {part.holder}", lines, part.amount / 6 * left)
  bequests.flat_map(bequest => bequest.heirs.map(holder => Part {
    holder,
    amount: part.amount / 6 * sixths(bequest, bequests) / bequest.heirs.size,
    passed: part.passed + [part.holder],
    lines: part.lines + [bequest.line],
    companions: if holder == "the others" { part.companions } else { bequest.heirs },
  }))
}

pub data Loss { thing: Text, gap: Fate, amount: i128 }

// Returns all that goes to nobody. If no sentence causes a gap, the thing's own are responsible.
pub fn Wishes.losses(self, absent: [Text]) -> List<Loss> {
  things.flat_map(thing => @fates(thing, absent).filter_map((fate, amount) => {
    :gap(reason, lines) = fate else return none
    Loss {
      thing,
      gap: :gap(reason, if lines.is_empty() { @lines_of(thing) } else { lines }),
      amount,
    }
  }))
}

fn Wishes.lines_of(self, thing: Str) -> List<Int> {
  given_at = @gifts_of(thing).map(gift => gift.line)
  if thing == "anything else" { given_at } else { [0] + given_at }
}

// Returns wishes of each kind.
pub fn samples(seed: u64) -> List<Wishes> {
  plain = [random_wishes(seed), chained_wishes(seed)]
  plain + plain.map(wishes => wishes.with_money(seed))
}

// Returns wishes that also fall back on the others, or are about anyone. Half have a last resort.
pub fn fallback_samples(seed: u64) -> List<Wishes> {
  var rng = random.new(seed +% 3)
  varied = samples(seed).map(wishes => match rng.below(3) {
    0 => wishes.with_others(seed)
    1 => wishes.with_anyone(seed)
    else => wishes.with_others(seed).with_anyone(seed)
  })

  varied.map(wishes => if rng.below(2) == 0 { wishes.with_last_resort(seed) } else { copy wishes })
}
