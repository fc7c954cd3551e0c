// The part of a plan's terms that prices calls by the number that was called.
import json { Json }
import ./ids { Id }
import ./money { Fee, PricePerMinute }
import ./numbers { Prefix }
import ./rating { Increment, Minimum }

pub type Prefixes = List<Prefix> where not it.is_empty(), "must have at least one prefix"

pub data Destination {
  id: Id,
  prefixes: Prefixes,
  peak_price: PricePerMinute,
  off_peak_price: PricePerMinute,
  minimum_seconds: Minimum? = none,  // If either of these is none, it's the plan's own.
  increment_seconds: Increment? = none,
  connection_fee: Fee = 0,
}

pub Destination is Json { is_saved = true }

fn all_prefixes(listed: [Destination]) -> List<Prefix> {
  listed.flat_map(destination => copy destination.prefixes)
}

fn has_repeat(texts: [Text]) -> Bool { Set.of(texts).size < texts.size }

pub type Destinations = List<Destination>
  where it.size <= 500, "can have at most 500 destinations",
    all_prefixes(it).size <= 5000, "can have at most 5000 prefixes in all",
    not has_repeat(it.map(destination => copy destination.id)), "can't have an id twice",
    not has_repeat(all_prefixes(it)), "can't have a prefix twice"
