small { display: inline }
