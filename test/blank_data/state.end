
131504814 14052 30 2 5129
