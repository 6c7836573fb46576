// What the reader of a palette has to say about a line.
import ./clamping { Amount, Clamp }

pub type Finding = clamped(Clamp) | mistake(Text)
pub data Remark { line_number: Int, finding: Finding }

pub spec fn has_mistake(remarks: [Remark]) -> Bool {
  any remark in remarks { remark.finding is :mistake(_) }
}

// Whether there's a remark for each clamp that has been recorded so far, at any depth.
pub spec fn reports_every_clamp(remarks: [Remark]) -> Bool {
  every Amount.within(_, _, recorded) returned _ {
    every clamp in recorded {
      any remark in remarks { remark.finding == :clamped(clamp) }
    }
  }
}
