// How the page words its names, figures and findings.
import time { Date }
import zone
import ./claims { Claim }
import ./contract { Shipment }
import ./holding { Place }
import ./review { Status }

pub fn delivery_code(id: Int) -> Text { "D-{id.zero_pad(2)}" }

pub fn shipment_name(id: Int, shipment: Shipment) -> Text { "S-{id} {shipment.buyer}" }

pub fn place(at: Place) -> Text {
  match at {
    :stock => "Unassigned stock"
    :lot(id) => "Lot {id}"
  }
}

pub fn bags(count: Int) -> Text { count.with_noun("bag", "bags") }

// The month is named, so that a buyer abroad can't take it for the day.
pub fn date(day: Date) -> Text { zone.format("%-d %b %Y", day.start_of_day()) }

pub fn claim_name(said: Claim) -> Text {
  match said {
    :district(name) => "{name} district"
    :region(region) => "{region.label} region"
    :grade(:one) => "Grade I"
    :grade(:two) => "Grade II or better"
    :certified(scheme) => "{scheme.label} certified"
  }
}

pub fn status(found: Status) -> Text {
  match found {
    :ready => "Meets contract"
    :spoiled => "Breaks contract"
    :untested => "Reading missing"
    :short(count) => "{bags(count)} short"
    :over(count) => "{bags(count)} over"
  }
}
