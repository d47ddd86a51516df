// Draws long runs of actions for the office, each kind of which dwells on one subject.
import random
import ./office { Address, Adult, Choice, Kid, Sender }
import ./office_driver { Action }

// Generated lists are mostly short, and seldom regroup a trip, empty it and then withdraw from it.
pub fn busy_term(seed: Int) -> List<Action> {
  var rng = random.new(seed)
  List.filled_by(40, _ => {
    (kid, choice) = (Kid.all[rng.below(2)], Choice(rng.below(256)))
    adult = if rng.chance(0.5) { Adult.dad } else { Adult.all[rng.below(3)] }
    from = Sender { kid, adult, is_on_paper: rng.chance(0.3) }
    address = if rng.chance(0.5) { Address.first } else { :replaced(u8(rng.below(4))) }
    match rng.below(20) {
      0..=4 => :sign(from, choice)
      5..=7 => :withdraw(from, address, choice)
      8..=9 => :withdraw_all(from, address)
      10..=11 => :add_or_remove(kid)
      12..=13 => :combine(choice)
      14..=15 => :divide(kid, choice)
      16 => :link_or_unlink(kid, Adult.all[rng.below(3)])
      else => :turn_to_the_next
    }
  })
}

// One guardian keeps changing their mind, while trips with every part are regrouped.
pub fn fickle_term(seed: Int) -> List<Action> {
  var rng = random.new(seed)
  [Action.replan(0xff), :turn_to_the_next, :replan(0xff)] + List.filled_by(30, _ => {
    from = Sender { kid: :ann, adult: :mom, is_on_paper: rng.chance(0.5) }
    choice = Choice(rng.below(256))
    address = if rng.chance(0.8) { Address.first } else { :replaced(u8(rng.below(4))) }
    match rng.below(25) {
      0..=4 => Action.sign(from, choice)
      5..=7 => :withdraw(from, address, choice)
      8 => :withdraw_all(from, address)
      9..=12 => :combine(none)
      13..=14 => :divide(none, 0xff)
      15..=17 => :divide_resuming(u8(1 + rng.below(4)), u8(1 + rng.below(4)))
      18..=20 => :combine_and_undo(choice)
      else => :turn_to_the_next
    }
  })
}

// Ann's guardians refuse and relent, while she's moved among trips that are regrouped.
pub fn quarrelsome_term(seed: Int) -> List<Action> {
  var rng = random.new(seed)
  [Action.replan(0xff), :divide(:ann, 0xff), :turn_to_the_next] + List.filled_by(30, _ => {
    adult = if rng.chance(0.8) { Adult.dad } else { :mom }
    from = Sender { kid: :ann, adult, is_on_paper: rng.chance(0.5) }
    choice = Choice(rng.below(256))
    match rng.below(30) {
      0..=5 => Action.sign(from, choice)
      6..=10 => :refuse(from, choice)
      11 => :refuse(from, none)
      12 => :withdraw(from, :first, choice)
      13 => :withdraw_all(from, :first)
      14..=16 => :add_or_remove(:ann)
      17..=20 => :combine(choice | 0b1101_0101)
      21 => :divide(:ann, 0xff)
      22 => :divide(none, 0xff)
      23 => :divide_resuming(u8(1 + rng.below(4)), u8(1 + rng.below(4)))
      24..=25 => :combine_and_undo(choice)
      else => :turn_to_the_next
    }
  })
}

// Names are corrected and edited back, while Ann's guardians say yes and no in either spelling.
pub fn misspelled_term(seed: Int) -> List<Action> {
  var rng = random.new(seed)
  [Action.divide(:ann, 0b0101_0101)] + List.filled_by(30, _ => {
    adult = if rng.chance(0.7) { Adult.mom } else { :dad }
    from = Sender { kid: :ann, adult, is_on_paper: rng.chance(0.3) }
    address = if rng.chance(0.8) { Address.first } else { :replaced(u8(rng.below(4))) }

    // It has one word of each kind, so that either can be corrected to the other.
    firsts = Choice(rng.below(256)) & 0b0101_0100
    choice = 1 | firsts | ((firsts ^ 0b0101_0100) << 1)
    match rng.below(32) {
      0..=9 => Action.correct(u8(rng.below(6)), true)
      10..=14 => :sign(from, choice)
      15..=16 => :withdraw(from, address, Choice(rng.below(256)))
      17 => :withdraw_all(from, address)
      18..=19 => :refuse(from, Choice(rng.below(256)))
      20..=21 => :replan(choice)
      22 => :add_or_remove(:ann)
      23..=24 => :combine(choice)
      25 => :divide(none, choice)
      26 => :divide_resuming(u8(1 + rng.below(4)), u8(1 + rng.below(4)))
      27..=28 => :combine_and_undo(choice)
      else => :turn_to_the_next
    }
  })
}
