# Match Day Prediction Table

An HTTP service, on Postgres, for a supporters' club's season-long contest to predict match scores.
