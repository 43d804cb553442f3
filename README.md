# Delivery notes

An HTTP service on Postgres for a wholesaler whose drivers write orders, deliveries and returns offline, and upload them days later.
