# Asphalt While It's Hot

An HTTP service on Postgres that follows cooling asphalt from the plant into potholes.
