// What the scenes share. Each starts on Monday 1 March 2027, just after noon in Nairobi.
import time
import server/scenarios { TestClient }
import ./people { invited }
import ./trials { Details }

pub fn coordinator(name: Str = "wanjiru") -> TestClient { invited(name, :coordinator).0 }

pub fn day(text: Str) -> time.Date { time.Date.parse(text) else panic("that's a date") }

pub fn kale_details() -> Details {
  Details {
    title: "Long rains kale",
    crop: "Sukuma wiki",
    pickup: "Kibera hall",
    instructions: "One sack each.",
    join_by: day("2027-03-03"),
    reply_by: day("2027-03-05"),
  }
}
