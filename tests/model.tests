// A plain model of a transaction, which works in whole bytes, and has no wires or clock. It shares
// no code with the master or the simulator. The model_ files compare them with it.

import ../simulator { Saves }
import ../twowire { Reason }

// With so few choices, rivals often agree for a while, and writes often run out of room.
pub table Byte | value: u8 {
  zero         | 0
  one          | 1
  two          | 2
  top          | 0x80
  ones         | 0xff
}

pub table Target | address: u8 {
  first          | 0x50
  second         | 0x51
  missing        | 0x53
}

pub type Count = Int where 1 <= it <= 3

// A message, and a whole transaction, as the model has them.
pub type Action = put(Target, List<Byte>) | get(Target, Count)
pub type Script = List<Action> where 1 <= it.size <= 4

pub data Outcome {
  reason: Reason? = none,
  message: Int = 0,
  bytes: Int = 0,
  received: List<u8> = [],
}

pub data Memory { registers: List<u8> = [0x11, 0x80, 0], selected: Int = 0 }

// Returns the traffic that the script should make, and how it should end. It's canceled after its
// start, once `canceled_after` pulses have begun.
pub fn model(
  edit memories: [Memory; 2],
  saves: Saves,
  script: [Action],
  canceled_after: Int = Int.max_value(),
) -> (Text, Outcome) {
  var traffic = "", received = List<u8>(), pulses_left = canceled_after
  for message, action in script {
    pulses_left -= 9
    (target, direction) = match action {
      :put(to, _) => (to, 0)
      :get(from, _) => (from, 1)
    }

    traffic.add("S {(2 * Int(target.address) + direction).hex(2)}")
    if target == :missing {
      return ("{traffic}- P", Outcome { reason: :no_answer, message, received })
    }

    traffic.add("+ ")
    edit memory = memories[Int(target)]
    before = copy memory.registers
    match action {
      :put(_, bytes) => for at, byte in bytes {
        if pulses_left <= 0 {
          return ("{traffic}P", Outcome { reason: :canceled, message, bytes: at, received })
        }

        pulses_left -= 9
        traffic.add(Int(byte.value).hex(2))
        register = if at == 0 { Int(byte.value) } else { memory.selected }
        if register >= memory.registers.size {
          return ("{traffic}- P", Outcome { reason: :refused, message, bytes: at, received })
        }

        traffic.add("+ ")
        if at > 0 { memory.registers[register] = byte.value }
        memory.selected = if at == 0 { register } else { register + 1 }
      }
      :get(_, count) => for at in 0..count {
        byte = memory.registers.get(memory.selected) else 0xff
        memory.selected += 1
        received.push(byte)
        if pulses_left <= 8 and at + 1 < count {
          ending = Outcome { reason: :canceled, message, bytes: at + 1, received }
          return ("{traffic}{Int(byte).hex(2)}- P", ending)
        }

        pulses_left -= 9
        traffic.add("{Int(byte).hex(2)}{if at + 1 < count { "+" } else { "-" }} ")
      }
    }

    if message + 1 == script.size { break }
    if pulses_left <= 0 {
      return ("{traffic}P", Outcome { reason: :canceled, message: message + 1, received })
    }

    // A repeated start takes a pulse.
    pulses_left -= 1
    if saves == :at_stop { memory.registers = before }
  }

  ("{traffic}P", Outcome { received })
}
