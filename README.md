# Slips After Trip Changes

An HTTP service on Postgres that decides which signed permission slips still count when school trips are edited, combined or divided.
