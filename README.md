# Ensemble Bias Correction

An HTTP service on Postgres that corrects the bias of climate ensemble runs by quantile mapping.
