// What the server tries next when a caller's final check fails.
import /share/checksum { Scheme }

pub table Attempt | scheme: Scheme? {
  first           | Scheme { seed: 0x9e3779b97f4a7c15, strong_size: 8 }
  second          | Scheme { seed: 0xd1342543de82ef95, strong_size: 16 }
  literal         | none
}

pub table Attempt.next(self) -> Attempt? {
  :first   => :second
  :second  => :literal
  :literal => none
}

// A retry never has the checksums that just failed.
claim every attempt: Attempt {
  if attempt.next() is some(retry) { retry.scheme?.seed != attempt.scheme?.seed }
}

// The server only gives up once it has sent every byte literally.
claim every attempt: Attempt { (attempt.next() is none) == (attempt.scheme is none) }
