# Cereal shelf life estimator

Estimates a cereal's shelf life at room temperature from warm storage trials.
