// The Mersenne Twister, seeded and drawn from as in Python's `random.Random`. The seeds that give
// misleading pictures in pitfalls.stet were found in Python, and need its very numbers.
import math

const size = 624

pub type PythonRandom { words: [u32; size], used: Size = size, spare_normal: F64? = none }

pub fn PythonRandom.new(seed: u32) -> PythonRandom {
  var words = [u32(19650218); size], at = 1
  for i in 1..size { words[i] = scrambled(words[i - 1], 1812433253) +% u32(i) }
  for step in 0..2 * size - 1 {
    words[at] = if step < size {
      (words[at] ^ scrambled(words[at - 1], 1664525)) +% seed
    } else {
      (words[at] ^ scrambled(words[at - 1], 1566083941)) -% u32(at)
    }

    at += 1
    if at == size {
      words[0] = words[size - 1]
      at = 1
    }
  }

  words[0] = 0x8000_0000
  PythonRandom { words }
}

fn scrambled(word: u32, factor: u32) -> u32 { (word ^ (word >> 30)) *% factor }

fn PythonRandom.next(edit self) -> u32 {
  if @used == size {
    for i in 0..size {
      joined = (@words[i] & 0x8000_0000) | (@words[(i + 1) % size] & 0x7fff_ffff)
      @words[i] = @words[(i + 397) % size] ^ (joined >> 1) ^ ((joined & 1) * 0x9908_b0df)
    }

    @used = 0
  }

  var word = @words[@used]
  @used += 1
  word ^= word >> 11
  word ^= (word <<% 7) & 0x9d2c_5680
  word ^= (word <<% 15) & 0xefc6_0000
  word ^ (word >> 18)
}

pub fn PythonRandom.uniform(edit self, low: F64, high: F64) -> F64 {
  upper = F64(@next() >> 5)
  low + (high - low) * ((upper * 2.0.powi(26) + F64(@next() >> 6)) / 2.0.powi(53))
}

pub fn PythonRandom.gauss(edit self, mean: F64, deviation: F64) -> F64 {
  if @spare_normal.take() is some(normal) { return mean + normal * deviation }
  angle = @uniform(0.0, math.tau)
  length = (-2.0 * (1.0 - @uniform(0.0, 1.0)).ln()).sqrt()
  @spare_normal = angle.sin() * length
  mean + angle.cos() * length * deviation
}

pub fn PythonRandom.randrange(edit self, low: u32, high: u32) -> u32 {
  loop {
    drawn = @next() >> (high - low).leading_zeros()
    if drawn < high - low { return low + drawn }
  }
}
