// The words in which a component's behavior is recorded.
import json { Json }

pub table Kind     | label: Str             | hint: Str {
  real_name        | "Name"                 | "A real name, or a profile name"
  email            | "Email address"        | "Typed in, or passed on by an account"
  phone            | "Phone number"         | "Including one used only for a sign-in code"
  player_id        | "Player ID"            | "An account number that lasts between sessions"
  friends          | "Friends list"         | "Contacts, or friends on a social network"
  rough_location   | "Approximate location" | "A city or province, often from an IP address"
  precise_location | "Precise location"     | "GPS, or anything finer than a district"
  ad_id            | "Advertising ID"       | "The phone's resettable ID for advertisers"
  device_id        | "Device ID"            | "Any other ID of a phone or an installation"
  gameplay         | "Gameplay activity"    | "Levels, scores, taps and time played"
  ad_activity      | "Ad activity"          | "Which ads were seen, skipped or tapped"
  purchases        | "Purchase history"     | "What was bought in the game, and when"
  crashes          | "Crash data"           | "Stack traces, and the phone's state at a crash"
}

pub table Purpose | label: Str {
  features        | "Game features"
  accounts        | "Sign-in"
  analytics       | "Analytics"
  advertising     | "Advertising"
  targeting       | "Ad targeting"
  security        | "Fraud prevention"
}

// A company that gets data for its own use. `is_abroad` means that it's outside Vietnam.
pub data Partner { name: Text, is_abroad: Bool }

// One kind of data, collected for one purpose. With no partner, the feature that collects it
// doesn't share it, though another may.
pub data Practice { kind: Kind, purpose: Purpose, partner: Partner? }

pub Practice is Json
