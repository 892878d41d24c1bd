.tools { display: flex; flex-wrap: wrap; justify-content: space-between; }
