// The rounding that lets earlier links and saves keep their loads.
//
// Lengths used to be whole tenths of a micrometer, and are now finer. Whatever has to be rounded on
// the way to a load is still rounded to those, or else an earlier table would tip at other loads,
// and often at other edges. old_design.tests has two tables that would.
import ./geometry { nearest }
import ./units { tenth_micrometer }

pub fn round(length: F64) -> Int { nearest(length / F64(tenth_micrometer)) * tenth_micrometer }

pub fn round_down(length: Int) -> Int { length.round_down(tenth_micrometer) }
