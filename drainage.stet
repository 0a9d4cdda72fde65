// Turns an elevation grid into streams and catchments.
