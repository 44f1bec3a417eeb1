// Which way a boat is sailing, as far as the wind goes.
pub type Course = upwind | reaching | downwind

// `angle` is the wind's, from 0 to 180.
pub fn Course.at(angle: F64) -> Course {
  if angle < 60.0 { :upwind } else if angle <= 120.0 { :reaching } else { :downwind }
}

expect [59.99, 60.0, 120.0, 120.01].map(angle => Course.at(angle))
  == [:upwind, :reaching, :reaching, :downwind]
