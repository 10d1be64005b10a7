// One specialist's share of a claim.

pub type Status = ready | parked | finished

pub data Job { brief: Text, status: Status = :ready }
