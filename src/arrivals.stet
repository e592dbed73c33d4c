// A record of a bus arriving at a stop, and the reasons for leaving one out.
import ./route { Name }
import ./visits { Time }

pub type Riders = Int where 0 <= it <= 1000

// `aboard` counts the riders as the bus pulls in, and is none if they weren't counted.
pub data Arrival { time: Time, bus: Name, trip: Name, stop: Size, aboard: Riders? }

// Records that differ only in their counts are the same record, so they're compared in this form.
pub fn Arrival.without_count(self) -> Arrival { Arrival { ..self, aboard: none } }

// Why a record was left out.
pub table Skip | message: Str {
  superseded   | "that bus has a later record"
  repeated     | "that trip has already reached that stop"
  turned       | "that bus has already started its next trip"
  too_old      | "it's more than an hour old"
}
