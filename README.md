# rooming

Reconciles a touring orchestra's rooming list with a hotel's bill, night by night.
