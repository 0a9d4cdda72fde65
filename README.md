# drainage

A library for a Rust mapping tool, which turns an elevation grid into streams and catchments.
