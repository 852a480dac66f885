# Odometer rollback detector
A library for Rust diagnostic tools. It asks a vehicle's modules for their mileage logs, all at once, and reports the records that show less distance than an earlier one.
