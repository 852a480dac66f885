// Asks a vehicle's modules for their mileage logs, and reports whether the odometer was wound back.
