// A family that the fund supports.
import ./paper { Title }

// `name` is for the fund's own staff, and is never sent to a donor.
pub data Family { name: Title, caseworker: Text }
