// How much one carrier can make the server save.

// Each change saves the request's whole history again.
pub const most_lines_in_a_request = 100

// This lets the longest round offer each door by itself, and then change and withdraw each offer.
pub const most_lines_in_a_day = 300
