// Why a request was refused. The client gets "err", the case's name and its message.
pub table Refusal | message: Str {
  unknown         | "there's no such command; try help"
  usage           | "the command's arguments are wrong; try help"
  bad_name        | "a name is 1 to 32 of a-z, 0-9, - and _"
  bad_volume      | "write a volume like 20L or 2.5ml"
  bad_time        | "write a time like 90m, 12h or 7d"
  bad_number      | "write a number like 8.25, with up to six decimal places"
  bad_mineral     | "the minerals are alkalinity, calcium and magnesium"
  range           | "a value is out of range"
  exists          | "that name is taken"
  no_tank         | "there's no such tank"
  no_additive     | "there's no such additive"
  in_use          | "a target uses that additive"
  quota           | "there's no room for another"
  too_low         | "at most half of the tank can be drained"
  overfill        | "that's more than was drained"
  empty           | "the reservoir doesn't hold that much"
  limit           | "that would exceed the additive's limit for 24 hours"
  mixing          | "an additive that it reacts with is still mixing"
  same            | "an additive can't react with itself"
  wrong_mineral   | "that additive doesn't supply that mineral"
  unchecked       | "look at the water line, and send reset TANK VOLUME with the volume that you see"
  sensor          | "the sensor's reading is over 0.5% of the tank from that volume"
}
